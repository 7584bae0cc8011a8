// How a changed shop differs from what happened. Both are given at one moment, and nothing here can
// see past it.
import fields
import ./accounts { Foot, Line }
import ./calendar { Quarters, Time }
import ./hours { Hours }
import ./job { Job }
import ./shop { Shop }

// A job's gain is how much sooner it left in the changed shop, and is negative if it left later.
pub type Verdict =
  | too_soon_to_say
  | gained(Quarters)
  | sooner_by_at_least(Quarters)
  | later_by_at_least(Quarters)

// `actual` and `changed` are when the job left each shop, if it has by now.
pub fn verdict(actual: Time?, changed: Time?, now: Time) -> Verdict {
  claim (result is :too_soon_to_say) == (actual is none and changed is none)
  claim (result is :gained(_)) == (actual is not none and changed is not none)
  claim if result is :sooner_by_at_least(least) { actual is none and changed == now - least }
  claim if result is :later_by_at_least(least) { changed is none and actual == now - least }

  match (actual, changed) {
    (some(did), some(would)) => :gained(did - would)
    (none, some(would)) => :sooner_by_at_least(now - would)
    (some(did), none) => :later_by_at_least(now - did)
    (none, none) => :too_soon_to_say
  }
}

// The gain or loss that's already certain. A job that hasn't left has at least a quarter to go.
pub fn Verdict.sure_gain(self) -> Quarters {
  match self {
    :too_soon_to_say => 0
    :gained(gain) => gain
    :sooner_by_at_least(least) => least + 1
    :later_by_at_least(least) => -least - 1
  }
}

// Whenever the job turns out to leave each shop, no verdict on the way has to be taken back.
pub proof fn no_verdict_is_overturned(actual: Time, changed: Time, now: Time) {
  claim match verdict(known_by(actual, now), known_by(changed, now), now) {
    :gained(gain) => actual - changed == gain
    :sooner_by_at_least(least) => actual - changed > least >= 0
    :later_by_at_least(least) => changed - actual > least >= 0
    :too_soon_to_say => true
  }
}

spec fn known_by(time: Time, now: Time) -> Time? {
  if time <= now { time } else { none }
}

// One job, in both shops.
pub data Pair { actual: Job, changed: Job }

pub fn pair(actual: Shop, changed: Job) -> Pair {
  claim actual.jobs.has(result.actual) and result.actual.ticket.number == changed.ticket.number
  claim identical(result.changed, changed)

  twin = actual.find(changed.ticket.number) else panic("the two shops have different orders")
  Pair { actual: twin, changed }
}

pub fn Pair.verdict(self, now: Time) -> Verdict {
  verdict(@actual.left_at(), @changed.left_at(), now)
}

pub type Measure = jobs_out | jobs_late | hours_late | line(Line)

// One measure, in both shops.
pub data Compared { measure: Measure, actual: Int, changed: Int }

pub Compared is fields.Fields

pub fn Compared.difference(self) -> Int { @changed - @actual }

pub fn of_shop(actual: Shop, changed: Shop) -> List<Compared> {
  require actual.now == changed.now

  outcomes: List<Compared> = [
    Compared { measure: :jobs_out, actual: jobs_out(actual), changed: jobs_out(changed) },
    Compared {
      measure: :jobs_late,
      actual: actual.late_jobs().size,
      changed: changed.late_jobs().size,
    },
    Compared { measure: :hours_late, actual: hours_late(actual), changed: hours_late(changed) },
  ]
  outcomes + of_accounts(actual.hours(), changed.hours(), :all_jobs_stays)
}

pub fn Pair.compared(self) -> List<Compared> {
  has_left_both = @actual.left_at() is not none and @changed.left_at() is not none
  of_accounts(
    @actual.hours(),
    @changed.hours(),
    if has_left_both { :whole_stay } else { :stay_so_far },
  )
}

// The lines on the sheet of a job that has left both shops explain all of its verdict.
pub proof fn differences_add_up_to_the_verdict(actual: Shop, changed: Shop, both: Pair) {
  require actual.jobs.has(both.actual) and changed.jobs.has(both.changed)
  require both.actual.arrived_at() == both.changed.arrived_at()
  claim if both.verdict(changed.now) is :gained(gain) { differ_by(both.compared(), -gain) }
}

// The headings' differences add up to this amount, and so does the total at the foot.
spec fn differ_by(rows: [Compared], amount: Int) -> Bool {
  rows.sum(row => if row.measure is :line(:spent_on(_)) { row.changed - row.actual } else { 0 })
      == amount
    and rows.last() is some(total)
    and total.measure is :line(:foot(_))
    and total.changed - total.actual == amount
}

fn jobs_out(bindery: Shop) -> Int { bindery.jobs.count(each => each.left_at() is not none) }

fn hours_late(bindery: Shop) -> Quarters { bindery.jobs.sum(each => each.lateness(bindery.now)) }

fn of_accounts(actual: Hours, changed: Hours, foot: Foot) -> List<Compared> {
  claim differ_by(result, changed.total() - actual.total())

  accounts.lines(foot).map(line => Compared {
    measure: :line(line),
    actual: line.part_of(actual),
    changed: line.part_of(changed),
  })
}
