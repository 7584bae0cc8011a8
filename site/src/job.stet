// One job's way through the shop.
import ./calendar { Quarters, Time }
import ./changes { Changes }
import ./craft { Binder, Press, Step, Task, Ticket }
import ./hours { Activity, Hours }
import ./paste { Air, Paste }
import ./track { Track }

pub type Stage =
  | ready
  | in_hand(Binder, Press?)
  | drying(Paste, Press?)
  | dry(Press, since: Time)
  | coming_out(Binder, Press, dry_since: Time)
  | gone(Time)

// Something for a binder to do.
pub type Work = task(Task) | emptying(Press)

pub fn Work.suits(self, binder: Binder, changes: Changes) -> Bool {
  match self {
    :task(kind) => craft.can_do(binder, kind, changes)
    :emptying(_) => true
  }
}

// Why something can't have happened.
pub type Impossible =
  | unknown_job
  | booked_twice
  | wrong_stage
  | wrong_binder
  | wrong_press
  | binder_busy
  | press_full

pub type Job {
  pub readonly ticket: Ticket,
  pub readonly step_index: Size,
  pub readonly stage: Stage,
  pub readonly history: Track<Activity>,
} where step_index < ticket.steps.size

pub fn Job.new(take ticket: Ticket, now: Time) -> Job {
  claim result.arrived_at() == now

  Job { ticket, step_index: 0, stage: :ready, history: track.starting_at(now) }
}

// The step that's under way or waiting to begin. It lasts until the book is dry and out of its
// press.
pub fn Job.step(self) -> read Step { @ticket.steps[@step_index] }

// What a binder is doing to the job, or has to do before it can go on.
pub fn Job.work(self) -> Work {
  match @stage {
    :dry(press, _) | :coming_out(_, press, _) => :emptying(press)
    else => :task(@step().task)
  }
}

pub fn Job.binder(self) -> Binder? {
  match @stage {
    :in_hand(binder, _) | :coming_out(binder, _, _) => binder
    else => none
  }
}

pub fn Job.press(self) -> Press? {
  match @stage {
    :in_hand(_, press) | :drying(_, press) => press
    :dry(press, _) | :coming_out(_, press, _) => press
    :ready | :gone(_) => none
  }
}

// When the book dried, if it's dry and still in its press.
pub fn Job.dry_since(self) -> Time? {
  match @stage {
    :dry(_, since) | :coming_out(_, _, since) => since
    else => none
  }
}

pub fn Job.arrived_at(self) -> Time { @history.from }

pub fn Job.left_at(self) -> Time? {
  if @stage is :gone(time) { time } else { none }
}

// The time by the clock since the job came in, which stops when it leaves.
pub fn Job.stay(self, now: Time) -> Quarters { (@left_at() else now) - @arrived_at() }

pub fn Job.hours(self) -> Hours {
  claim every heading: Activity { result.spent_on(heading) == @history.time_in(heading) }

  var counted = Hours {}
  hours.add(edit counted, @history)
  counted
}

// A job that leaves just as it's due is on time.
pub fn Job.lateness(self, now: Time) -> Quarters { max(0, (@left_at() else now) - @ticket.due) }

pub fn Job.begin_step(edit self, binder: Binder, press: Press?, changes: Changes) {
  claim if fails { identical(self, old self) }

  if @stage is not :ready { fail Impossible.wrong_stage }
  if not craft.can_do(binder, @step().task, changes) { fail Impossible.wrong_binder }
  suits = if press is some(chosen) {
    @step().presses.has(chosen) and craft.has_press(changes, chosen)
  } else {
    @step().presses.is_empty()
  }

  if not suits { fail Impossible.wrong_press }
  @stage = :in_hand(binder, press)
}

pub fn Job.begin_emptying(edit self, binder: Binder) {
  // A wet book never comes out of its press.
  claim if old @stage is :drying(_, _) { fails }
  claim if fails { identical(self, old self) }

  :dry(press, since) = @stage else fail Impossible.wrong_stage
  @stage = :coming_out(binder, press, since)
}

pub fn Job.finish_handwork(edit self, now: Time) {
  claim fails == (old @binder() is none)
  claim if fails { identical(self, old self) }

  // The book stays in its press, with all the drying that its ticket asks for still to do.
  claim if old @stage is :in_hand(_, press) and paste.fresh(old @step().drying) is some(wet) {
    @stage == :drying(wet, press)
  }

  match @stage {
    :in_hand(_, press) => @leave_to_dry(paste.fresh(@step().drying), press, now)
    :coming_out(_, _, _) => @end_step(now)
    else => fail Impossible.wrong_stage
  }
}

// Counts a quarter under `activity`, and dries the book through it if it's wet.
pub fn Job.spend_quarter(edit self, activity: Activity, air: Air) {
  @history.add_quarter(activity)
  if @stage is :drying(wet, press) {
    @leave_to_dry(wet.after_a_quarter(air), press, @history.until)
  }
}

fn Job.leave_to_dry(edit self, wet: Paste?, press: Press?, now: Time) {
  match (wet, press) {
    (some(still_wet), _) => @stage = :drying(still_wet, press)
    (none, some(holder)) => @stage = :dry(holder, now)
    (none, none) => @end_step(now)
  }
}

fn Job.end_step(edit self, now: Time) {
  if @step_index + 1 == @ticket.steps.size {
    @stage = :gone(now)
  } else {
    @step_index += 1
    @stage = :ready
  }
}
