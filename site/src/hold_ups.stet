// Each time that a job got stuck, and what was in its way.
import ./blame
import ./calendar { Quarters, Time }
import ./craft { Binder, JobNumber, Press }
import ./hours { Activity }
import ./job { Job, Work }
import ./loads
import ./paste { Air }
import ./shop { Shop }
import ./waiting

pub type Blocker =
  | dry_book(Press, title: Text, since: Time)
  | wet_book(Press, title: Text, air: Air)
  | loading(Press, title: Text)
  | busy(Binder, title: Text, work: Work)
  | idle(Binder)

// A wait for one step with one cause. It runs on across a night, though only the hours when the
// shop is open are `lost`. `blockers` are what was in the way when it began.
pub data HoldUp {
  job: JobNumber,
  step_index: Size,
  work: Work,
  cause: Activity,
  from: Time,
  lost: Quarters,
  blockers: List<Blocker>,
}

// The two differ at most in the time that's been lost so far.
pub spec fn HoldUp.is_same_as(self, other: HoldUp) -> Bool {
  identical(HoldUp { ..self, lost: 0 }, HoldUp { ..other, lost: 0 })
}

pub spec fn lost_to(all: [HoldUp], number: JobNumber, cause: Activity) -> Quarters {
  all.sum(each => if each.job == number and each.cause == cause { each.lost } else { 0 })
}

pub proof fn each_has_one_cause(all: [HoldUp], number: JobNumber) {
  claim all.filter(each => each.job == number).sum(each => each.lost)
    == Activity.all.sum(cause => lost_to(all, number, cause))
}

// Adds `elapsed` to the hold-up of each job that's stuck now, beginning one where there's none.
pub fn record(edit all: List<HoldUp>, bindery: Shop, elapsed: Quarters) {
  claim every number: JobNumber {
    every cause: Activity {
      is_stuck = any each in bindery.jobs {
        each.ticket.number == number and bindery.cause_of_delay(each) == cause
      }

      lost_to(all, number, cause)
        == lost_to(old all, number, cause) + if is_stuck { elapsed } else { 0 }
    }
  }

  // A new hold-up is true of the shop as it is, and an old one's story is never rewritten.
  claim all.size >= old all.size
  claim every i, each in all {
    if i < old all.size { each.is_same_as((old all)[i]) } else { blame.is_true_of(each, bindery) }
  }

  // Which hold-ups begin doesn't depend on `elapsed`.
  claim every i in (old all.size)..all.size { all[i].begins_in(bindery, old all) }
  claim every new: HoldUp {
    if new.begins_in(bindery, old all) {
      latest_of(all, new.job) is some(last) and last.is_same_as(new)
    }
  }

  for at, stuck in bindery.jobs {
    invariant all.size >= old all.size
    invariant every j in at..bindery.jobs.size {
      identical(
        latest_of(all, bindery.jobs[j].ticket.number),
        latest_of(old all, bindery.jobs[j].ticket.number),
      )
    }

    invariant every i in (old all.size)..all.size { all[i].begins_in(bindery, old all) }
    invariant every new: HoldUp {
      if new.begins_in(bindery, old all)
          and any j in 0..at { bindery.jobs[j].ticket.number == new.job } {
        latest_of(all, new.job) is some(last) and last.is_same_as(new)
      }
    }

    invariant every number: JobNumber {
      every why: Activity {
        is_counted = any j in 0..at {
          bindery.jobs[j].ticket.number == number and bindery.cause_of_delay(bindery.jobs[j]) == why
        }

        lost_to(all, number, why)
          == lost_to(old all, number, why) + if is_counted { elapsed } else { 0 }
      }
    }

    cause = bindery.cause_of_delay(stuck) else continue
    latest = all.find_last_where(earlier => earlier.job == stuck.ticket.number)
    if latest is some(i) and all[i].goes_on(stuck, cause) {
      all[i].lost += elapsed
    } else {
      all.push(HoldUp { ..beginning(bindery, stuck, cause), lost: elapsed })
    }
  }
}

fn beginning(bindery: Shop, stuck: Job, cause: Activity) -> HoldUp {
  proved require bindery.jobs.has(stuck) and bindery.cause_of_delay(stuck) == cause

  HoldUp {
    job: stuck.ticket.number,
    step_index: stuck.step_index,
    work: stuck.work(),
    cause,
    from: bindery.now,
    lost: 0,
    blockers: blockers(bindery, stuck, cause),
  }
}

// This hold-up begins in this shop, and doesn't carry on one of the `earlier`.
pub spec fn HoldUp.begins_in(self, bindery: Shop, earlier: [HoldUp]) -> Bool {
  any stuck in bindery.jobs {
    bindery.cause_of_delay(stuck) == @cause
      and @is_same_as(beginning(bindery, stuck, @cause))
      and not (latest_of(earlier, @job) is some(last) and last.goes_on(stuck, @cause))
  }
}

pub fn latest_of(all: [HoldUp], number: JobNumber) -> read HoldUp? {
  all.last_where(each => each.job == number)
}

fn HoldUp.goes_on(self, stuck: Job, cause: Activity) -> Bool {
  @step_index == stuck.step_index and @work == stuck.work() and @cause == cause
}

// When the job began to wait for this work, which may have been for another cause.
pub fn HoldUp.waiting_since(self, all: [HoldUp]) -> Time {
  first = all.first_where(
    each => each.job == @job and each.step_index == @step_index and each.work == @work
  ) else panic("the hold-up isn't one of these")
  first.from
}

// Where a job got stuck. A hold-up that began once it was already due can't be why it was late.
pub fn worst(all: [HoldUp], number: JobNumber, due: Time) -> HoldUp? {
  claim (result is none) == every other in all { other.job != number or other.from >= due }
  claim if result is some(found) { all.has(found) and found.job == number and found.from < due }
  claim if result is some(found) {
    every other in all {
      if other.job == number and other.from < due { other.lost <= found.lost }
    }
  }

  all.filter(each => each.job == number and each.from < due).min_by(each => (-each.lost, each.from))
}

fn blockers(bindery: Shop, stuck: Job, cause: Activity) -> List<Blocker> {
  proved require bindery.jobs.has(stuck) and bindery.cause_of_delay(stuck) == cause
  claim blame.are_to_blame(result, bindery, stuck, cause)

  if cause == :no_binder {
    able = Binder.all.filter(binder => stuck.work().suits(binder, bindery.changes))
    prove every binder: Binder { Binder.all.has(binder) }
    prove every binder: Binder {
      able.has(binder) == stuck.work().suits(binder, bindery.changes)
    }

    able.map(binder => awaited_binder(bindery, binder))
  } else {
    stuck.step().presses.filter_map(press => full_press(bindery, press))
  }
}

fn awaited_binder(bindery: Shop, binder: Binder) -> Blocker {
  other = waiting.in_hands_of(bindery.jobs, binder) else return :idle(binder)
  :busy(binder, other.ticket.title, other.work())
}

fn full_press(bindery: Shop, press: Press) -> Blocker? {
  load = try loads.in_press(bindery, press)
  match load.state {
    :loading(_, _, _) => :loading(press, load.title)
    :drying(_) => :wet_book(press, load.title, bindery.air)
    :dry(since, _) => :dry_book(press, load.title, since)
  }
}
