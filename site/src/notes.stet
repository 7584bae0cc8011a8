// Each event as it would be written in the shop's day book.
import ./calendar { Time, time_text }
import ./craft { JobNumber }
import ./job { Job }
import ./shop { Event, Shop }
import ./wording

pub data Note { at: Time, text: Text }

// `before` is the shop just before the event.
pub fn of_event(event: Event, before: Shop) -> Note {
  text: Text = match event {
    :booked(ticket) => "{ticket.title} came in, due {time_text(ticket.due)}."
    :began(number, binder, _) | :began_emptying(number, binder) => {
      book = known_job(before, number)
      "{binder.label} began {wording.doing(book.work())} {book.ticket.title}."
    }
    :finished(number) => finishing(known_job(before, number))
    :air_turned(:damp) => "A damp spell set in. Paste takes twice as long."
    :air_turned(:fair) => "The damp lifted."
  }

  Note { at: before.now, text }
}

fn known_job(bindery: Shop, number: JobNumber) -> read Job {
  bindery.find(number) else panic("the log names a job that hasn't come in")
}

fn finishing(book: Job) -> Text {
  title = book.ticket.title
  did = book.step().task.did
  match book.stage {
    :in_hand(binder, none) => "{binder.label} {did} {title}."
    :in_hand(binder, some(press)) => "{binder.label} {did} {title}, and loaded the {press.label}."
    :coming_out(binder, press, _) => "{binder.label} took {title} out of the {press.label}."
    else => panic("the log finishes work that nobody began")
  }
}

pub fn of_leaving(book: Job) -> Note? {
  at = try book.left_at()
  Note { at, text: "{book.ticket.title} {wording.standing(book, at).lower_ascii()}." }
}
