// Tells the waiting that paste requires from the waiting that could have been avoided.
import ./calendar { Time }
import ./craft { Binder, Press }
import ./hours { Activity }
import ./job { Job }

pub fn in_press(jobs: [Job], press: Press) -> read Job? {
  jobs.first_where(each => each.press() == press)
}

pub fn in_hands_of(jobs: [Job], binder: Binder) -> read Job? {
  jobs.first_where(each => each.binder() == binder)
}

// The heading for the quarter that begins now, or none if the job has left. `jobs` is the whole
// shop.
pub fn activity(subject: Job, jobs: [Job], now: Time) -> Activity? {
  spec presses = subject.step().presses
  spec has_no_press = subject.stage is :ready and presses.size > 0 and every press in presses {
    any other in jobs { other.press() == press }
  }

  spec is_behind_dry_book = any press in presses {
    any other in jobs {
      other.press() == press and other.stage is :dry(_, _) | :coming_out(_, _, _)
    }
  }

  claim (result is none) == (subject.stage is :gone(_))
  claim (result == :dry_book) == (calendar.is_open(now) and has_no_press and is_behind_dry_book)
  claim (result == :full_press)
    == (calendar.is_open(now) and has_no_press and not is_behind_dry_book)
  claim (result == :no_binder)
    == (calendar.is_open(now) and subject.stage is :ready | :dry(_, _) and not has_no_press)
  claim (result == :handwork)
    == (calendar.is_open(now) and subject.stage is :in_hand(_, _) | :coming_out(_, _, _))
  claim (result == :damp) == (subject.stage is :drying(wet, _) and wet.elapsed >= wet.usual)
  claim (result == :shut)
    == (not calendar.is_open(now) and subject.stage is not :drying(_, _) | :gone(_))

  // Nobody is blamed for wet paste or for the night, and no lost time is passed off as drying.
  claim (result is some(:usual_drying | :damp)) == (subject.stage is :drying(_, _))
  claim (result is some(heading) and heading.is_avoidable())
    == (calendar.is_open(now) and subject.stage is :ready | :dry(_, _))

  match subject.stage {
    :gone(_) => none
    :drying(paste, _) => if paste.is_stretched() { :damp } else { :usual_drying }
    _ if not calendar.is_open(now) => :shut
    :in_hand(_, _) | :coming_out(_, _, _) => :handwork
    :dry(_, _) => :no_binder
    :ready => cause_of_wait(subject.step().presses, jobs)
  }
}

// A job with neither a press nor a binder is waiting for the press, since a binder couldn't begin.
fn cause_of_wait(presses: [Press], jobs: [Job]) -> Activity {
  if presses.is_empty() or presses.any(press => in_press(jobs, press) is none) { return :no_binder }
  if presses.any(press => holds_dry_book(jobs, press)) { :dry_book } else { :full_press }
}

fn holds_dry_book(jobs: [Job], press: Press) -> Bool {
  jobs.any(each => each.press() == press and each.dry_since() is not none)
}
