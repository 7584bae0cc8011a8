// Generated logs. Unlike in the fortnight, binders may stand idle, go home in the middle of any
// work, and hear news on any day.
import ./calendar { Time, november }
import ./craft { Binder, JobNumber, Step }
import ./replay { Entry }
import ./samples { casing_in, gluing, ticket }
import ./shop { Event, Shop }
import ./waiting

pub type Book = atlas | bible | cookbook

pub table Pause | quarters: Int {
  quarter       | 1
  hours         | 11
  half_day      | 48
  overnight     | 90
  days          | 190
}

// After the pause, the book takes its next step if it can. With `turns_air`, the air turns too.
pub data Move { pause: Pause, book: Book, binder: Binder, turns_air: Bool }

pub type Moves = List<Move> where it.size <= 24

const steps: List<List<Step>> = [
  [gluing(8), casing_in(60)],
  [gluing(3), Step { task: :back, handwork: 4, drying: 70 }],
  [Step { task: :mend, handwork: 4 }, casing_in(5)],
]

pub fn log_of(moves: [Move]) -> List<Entry> {
  var bindery = Shop(), log = List<Entry>()
  for move in moves {
    if bindery.now + move.pause.quarters > calendar.end { break }
    for _ in 0..move.pause.quarters { bindery.pass_quarter() }

    var events: List<Event> = [next_event(bindery, Int(move.book) + 1, move.binder)]
    if move.turns_air {
      events.push(:air_turned(if bindery.air == :fair { :damp } else { :fair }))
    }

    for event in events {
      bindery.apply(event) catch _ { continue }
      log.push(Entry { at: bindery.now, event })
    }
  }

  log
}

fn next_event(bindery: Shop, number: JobNumber, binder: Binder) -> Event {
  book = bindery.find(number)
    else return :booked(ticket(number, steps[number - 1], due: november(4, 12)))
  match book.stage {
    :ready => {
      free = book.step().presses.first_where(press => waiting.in_press(bindery.jobs, press) is none)
      :began(number, binder, free)
    }
    :dry(_, _) => :began_emptying(number, binder)
    else => :finished(number)
  }
}
