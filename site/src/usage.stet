// What each press and each binder has been used for, with the air and the number of jobs stuck.
import ./calendar { Quarters }
import ./craft { Binder, Press }
import ./job { Work }
import ./loads
import ./paste { Air }
import ./shop { Shop }
import ./track { Track }
import ./waiting

// A press's load, without the figures that change every quarter, so that quarters join into spans.
pub data Pressing { title: Text, phase: Phase }

pub type Phase = going_in | left_half_in | usual_drying | added_drying | dry

pub type Shift = home | free | busy(Work, title: Text)

pub type Usage {
  presses: List<Track<Pressing?>> =
    Press.all.map(_ => track.starting_at<Pressing?>(calendar.start)),
  binders: List<Track<Shift>> = Binder.all.map(_ => track.starting_at<Shift>(calendar.start)),
  pub readonly air: Track<Air> = track.starting_at(calendar.start),
  pub readonly jobs_stuck: Track<Int> = track.starting_at(calendar.start),
}

pub fn Usage.new() -> Usage { Usage {} }

pub fn Usage.of_press(self, press: Press) -> read Track<Pressing?> { @presses[Int(press)] }

pub fn Usage.of_binder(self, binder: Binder) -> read Track<Shift> { @binders[Int(binder)] }

// The share of the binders' working hours in which they had work in hand, rounded down.
pub fn Usage.percent_busy(self) -> Int? {
  busy: Quarters = @binders.sum(each => each.time_when(shift => shift is :busy(_, _)))
  present: Quarters = @binders.sum(each => each.time_when(shift => shift is not :home))
  if present == 0 { none } else { busy * 100 / present }
}

// Records the quarter that's about to pass.
pub fn Usage.add_quarter(edit self, bindery: Shop) {
  for press in Press.all {
    @presses[Int(press)].add_quarter(pressing_of(bindery, press))
  }

  for binder in Binder.all { @binders[Int(binder)].add_quarter(shift_of(bindery, binder)) }
  @air.add_quarter(bindery.air)
  @jobs_stuck.add_quarter(bindery.jobs.count(each => bindery.cause_of_delay(each) is not none))
}

pub fn shift_of(bindery: Shop, binder: Binder) -> Shift {
  if not calendar.is_open(bindery.now) { return :home }
  book = waiting.in_hands_of(bindery.jobs, binder) else return :free
  :busy(book.work(), book.ticket.title)
}

fn pressing_of(bindery: Shop, press: Press) -> Pressing? {
  load = try loads.in_press(bindery, press)
  phase: Phase = match load.state {
    :loading(_, _, _) => if calendar.is_open(bindery.now) { :going_in } else { :left_half_in }
    :drying(paste) => if paste.is_stretched() { :added_drying } else { :usual_drying }
    :dry(_, _) => :dry
  }

  Pressing { title: load.title, phase }
}
