// What each press and each binder has been used for, with the air and the number of jobs stuck.
import ./calendar { Quarters }
import ./craft { Binder, Press }
import ./hours { Activity }
import ./job { Work }
import ./paste { Air }
import ./shop { Shop }
import ./track { Track }
import ./waiting

// `activity` is handwork while the book goes in, then usual_drying or damp, and then dry_book.
pub data Load { title: Text, activity: Activity }

pub type Shift = home | free | busy(Work, title: Text)

pub type Usage {
  presses: List<Track<Load?>> = Press.all.map(_ => track.starting_at<Load?>(calendar.start)),
  binders: List<Track<Shift>> = Binder.all.map(_ => track.starting_at<Shift>(calendar.start)),
  pub readonly air: Track<Air> = track.starting_at(calendar.start),
  pub readonly jobs_stuck: Track<Int> = track.starting_at(calendar.start),
}

pub fn Usage.new() -> Usage { Usage {} }

pub fn Usage.of_press(self, press: Press) -> read Track<Load?> { @presses[Int(press)] }

pub fn Usage.of_binder(self, binder: Binder) -> read Track<Shift> { @binders[Int(binder)] }

// The share of the binders' working hours in which they had work in hand, rounded down.
pub fn Usage.percent_busy(self) -> Int? {
  busy: Quarters = @binders.sum(each => each.time_when(shift => shift is :busy(_, _)))
  present: Quarters = @binders.sum(each => each.time_when(shift => shift is not :home))
  if present == 0 { none } else { busy * 100 / present }
}

// Records the quarter that's about to pass.
pub fn Usage.add_quarter(edit self, bindery: Shop) {
  for press in Press.all { @presses[Int(press)].add_quarter(load_of(bindery, press)) }
  for binder in Binder.all { @binders[Int(binder)].add_quarter(shift_of(bindery, binder)) }
  @air.add_quarter(bindery.air)
  @jobs_stuck.add_quarter(bindery.jobs.count(each => bindery.cause_of_delay(each) is not none))
}

pub fn shift_of(bindery: Shop, binder: Binder) -> Shift {
  if not calendar.is_open(bindery.now) { return :home }
  book = waiting.in_hands_of(bindery.jobs, binder) else return :free
  :busy(book.work(), book.ticket.title)
}

fn load_of(bindery: Shop, press: Press) -> Load? {
  book = try waiting.in_press(bindery.jobs, press)
  activity: Activity = if book.dry_since() is none {
    try waiting.activity(book, bindery.jobs, bindery.now)
  } else {
    :dry_book
  }

  Load { title: book.ticket.title, activity }
}
