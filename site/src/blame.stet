// What it means for a hold-up to tell the truth. This is only for proofs, and is worded from the
// jobs' stages, so that it shares no search with the code in hold_ups.stet.
import ./changes { Changes }
import ./craft { Binder, Press }
import ./hold_ups { Blocker, HoldUp }
import ./hours { Activity }
import ./job { Job }
import ./paste { Air }
import ./shop { Shop }

// In this shop, the hold-up's job is stuck for the reason that it gives.
pub spec fn is_true_of(hold_up: HoldUp, bindery: Shop) -> Bool {
  hold_up.from == bindery.now and any stuck in bindery.jobs {
    stuck.ticket.number == hold_up.job
      and stuck.work() == hold_up.work
      and bindery.cause_of_delay(stuck) == hold_up.cause
      and are_to_blame(hold_up.blockers, bindery, stuck, hold_up.cause)
  }
}

// Something is named, all that's named is in the way, and all that's in the way is named.
pub spec fn are_to_blame(named: [Blocker], bindery: Shop, stuck: Job, cause: Activity) -> Bool {
  opaque

  are_real = every blocker in named {
    if blocker is :idle(binder) {
      stuck.work().suits(binder, bindery.changes)
        and every other in bindery.jobs { other.binder() != binder }
    } else {
      any other in bindery.jobs {
        is_in_the_way(other, stuck, blocker, bindery.changes)
          and describes(blocker, other, bindery.air)
      }
    }
  }

  named.size > 0
    and are_real
    and fit_the_cause(named, cause)
    and leave_nothing_out(named, stuck, cause, bindery.changes)
}

// Another job has the blocker's press or binder, and the stuck job could use it.
spec fn is_in_the_way(other: Job, stuck: Job, blocker: Blocker, changes: Changes) -> Bool {
  other.ticket.number != stuck.ticket.number and match blocker {
    :dry_book(press, _, _) | :wet_book(press, _, _) | :loading(press, _) =>
      other.press() == press and stuck.step().presses.has(press)
    :busy(binder, _, _) => other.binder() == binder and stuck.work().suits(binder, changes)
    :idle(_) => false
  }
}

spec fn describes(blocker: Blocker, other: Job, air_now: Air) -> Bool {
  match blocker {
    :dry_book(_, title, since) => title == other.ticket.title and other.dry_since() == since
    :wet_book(_, title, air) =>
      title == other.ticket.title and other.stage is :drying(_, _) and air == air_now
    :loading(_, title) => title == other.ticket.title and other.stage is :in_hand(_, _)
    :busy(_, title, work) => title == other.ticket.title and work == other.work()
    :idle(_) => false
  }
}

spec fn fit_the_cause(named: [Blocker], cause: Activity) -> Bool {
  has_dry_book = any blocker in named { blocker is :dry_book(_, _, _) }
  has_dry_book == (cause == :dry_book)
    and every blocker in named { (binder_of(blocker) is not none) == (cause == :no_binder) }
}

spec fn leave_nothing_out(named: [Blocker], stuck: Job, cause: Activity, changes: Changes) -> Bool {
  if cause == :no_binder {
    every binder: Binder {
      if stuck.work().suits(binder, changes) {
        any blocker in named { binder_of(blocker) == binder }
      }
    }
  } else {
    every press in stuck.step().presses {
      any blocker in named { press_of(blocker) == press }
    }
  }
}

spec fn press_of(blocker: Blocker) -> Press? {
  match blocker {
    :dry_book(press, _, _) | :wet_book(press, _, _) | :loading(press, _) => press
    :busy(_, _, _) | :idle(_) => none
  }
}

spec fn binder_of(blocker: Blocker) -> Binder? {
  match blocker {
    :busy(binder, _, _) | :idle(binder) => binder
    else => none
  }
}
