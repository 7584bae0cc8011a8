// Replays a log of events. All that the page shows comes from one Snapshot, which is built afresh
// from the start of the log for each moment, so it can't matter how that moment was reached.
import ./blame
import ./calendar { Time }
import ./changes { Changes, as_it_happened }
import ./craft { JobNumber }
import ./hold_ups { HoldUp }
import ./hours { Activity }
import ./job { Job }
import ./notes { Note }
import ./shop { Event, Shop }
import ./usage { Usage }

part proofs/replay
part proofs/sorting

pub data Entry { at: Time, event: Event }

pub type Snapshot {
  pub readonly shop: Shop,
  pub readonly hold_ups: List<HoldUp> = [],
  pub readonly usage: Usage = Usage(),
  written: List<Note> = [],
}
  // For each cause, a job's hold-ups add up to that line of its account.
  claim every each in @shop.jobs {
    every cause: Activity {
      hold_ups.lost_to(@hold_ups, each.ticket.number, cause)
        == if cause.is_avoidable() { each.history.time_in(cause) } else { 0 }
    }
  }
  // A job has lost nothing before it comes in.
  claim every number: JobNumber {
    every cause: Activity {
      if @shop.find(number) is none { hold_ups.lost_to(@hold_ups, number, cause) == 0 }
    }
  }

// So the list that a job's sheet is given adds up to the figure that it's given.
pub proof fn hold_ups_add_up_to_the_avoidable_delay(snapshot: Snapshot, index: Size) {
  require index < snapshot.shop.jobs.size

  spec subject = snapshot.shop.jobs[index]
  claim snapshot.hold_ups_of(subject).sum(each => each.lost) == subject.hours().avoidable()

  hold_ups.each_has_one_cause(snapshot.hold_ups, subject.ticket.number)
}

// The log needn't be in order of time. Entries with the same time happen in the order they're
// listed. `changes` are those of the shop that it was written in.
pub fn at(log: [Entry], now: Time, changes: Changes = as_it_happened) -> Snapshot {
  require now >= calendar.start
  claim result.shop.now == now and result.shop.changes == changes
  claim identical(shown_at(by_insertion(up_to(log, now)), now, changes), some(result))

  play(in_order(log.filter(entry => entry.at <= now)), now, changes)
}

// Two logs that agree up to a moment show the same at that moment, whatever happens afterward.
pub proof fn nothing_later_leaks_in(log: [Entry], other: [Entry], now: Time, changes: Changes) {
  require now >= calendar.start
  require identical(log.filter(entry => entry.at <= now), other.filter(entry => entry.at <= now))
  claim if at(log, now, changes) returns shown and at(other, now, changes) returns also_shown {
    identical(shown, also_shown)
  }
}

// Go back to the moment when any hold-up began. What it names is really in the way in the shop
// that's shown then, and it's the hold-up that the job's sheet is given.
pub proof fn a_jump_finds_what_was_named(
  log: [Entry],
  now: Time,
  changes: Changes,
  hold_up: HoldUp,
) {
  require now >= calendar.start
  require at(log, now, changes) returns _
    and any each in at(log, now, changes).hold_ups { identical(each, hold_up) }
  claim calendar.start <= hold_up.from <= now
  claim if at(log, hold_up.from, changes) returns then { then.bears_out(hold_up) }

  past = up_to(log, now)
  shown_hold_ups_began_on_the_way(by_insertion(past), now, changes, hold_up)
  insertion_keeps_the_past(past, hold_up.from)
  an_earlier_cut_wins(log, hold_up.from, now)
  stopping_shows_what_begins(by_insertion(up_to(log, hold_up.from)), changes, hold_up)
}

spec fn Snapshot.bears_out(self, hold_up: HoldUp) -> Bool {
  blame.is_true_of(hold_up, @shop)
    and @shop.find(hold_up.job) is some(subject)
    and @current_hold_up(subject) is some(current)
    and current.is_same_as(hold_up)
}

pub fn Snapshot.day_book(self) -> List<Note> {
  (@written + @shop.jobs.filter_map(notes.of_leaving)).sorted_by(note => note.at)
}

pub fn Snapshot.hold_ups_of(self, subject: Job) -> List<HoldUp> {
  @hold_ups.filter(each => each.job == subject.ticket.number)
}

pub fn Snapshot.current_hold_up(self, subject: Job) -> HoldUp? {
  if @shop.cause_of_delay(subject) is none { return none }
  hold_ups.latest_of(@hold_ups, subject.ticket.number)
}

// Where a late job got stuck, which is where choosing it jumps to. Returns none if it isn't late.
pub fn Snapshot.worst_hold_up(self, subject: Job) -> HoldUp? {
  spec ticket = subject.ticket
  spec is_late = (subject.left_at() else @shop.now) > ticket.due
  claim identical(
    result,
    if is_late { hold_ups.worst(@hold_ups, ticket.number, ticket.due) } else { none },
  )

  if subject.lateness(@shop.now) == 0 { return none }
  hold_ups.worst(@hold_ups, subject.ticket.number, subject.ticket.due)
}

fn in_order(log: [Entry]) -> List<Entry> {
  claim identical(result, by_insertion(log))

  sorted = log.sorted_by(entry => entry.at)
  proof stable_sorting_is_insertion(log, sorted)
  sorted
}

fn play(past: [Entry], now: Time, changes: Changes) -> Snapshot {
  proved require now >= calendar.start and is_in_order(past)
  proved require every entry in past { entry.at <= now }
  claim result.shop.now == now and result.shop.changes == changes
  claim identical(shown_at(past, now, changes), some(result))

  var snapshot = Snapshot { shop: Shop(changes) }
  for i, entry in past {
    invariant snapshot.shop.now == if i == 0 { calendar.start } else { past[i - 1].at }

    // The snapshot depends on the entries so far, and not on where the replay is going to stop.
    invariant snapshot.is_replay_of(past[..i]) and snapshot.shop.changes == changes

    snapshot.run_until(entry.at, proof_only(past[..i]))
    snapshot.apply(entry.event)
  }

  snapshot.run_until(now, proof_only(past))
  snapshot.stop()
  snapshot
}

fn Snapshot.apply(edit self, event: Event) {
  @written.push(notes.of_event(event, @shop))
  @shop.apply(event) catch _ { panic("the log has an event that can't have happened") }
}

fn Snapshot.run_until(edit self, time: Time, done: ProofOnly<List<Entry>>) {
  proved require @shop.now >= calendar.start and @is_replay_of(done)

  // So each event is applied at its own moment.
  claim @shop.now == time
  claim @is_replay_of(done) and @shop.changes == old @shop.changes

  if time < @shop.now { panic("the log has an event from before the fortnight") }
  while @shop.now < time { @pass_quarter() }
}

fn Snapshot.pass_quarter(edit self) {
  hold_ups.record(edit @hold_ups, @shop, 1)
  @usage.add_quarter(@shop)
  @shop.pass_quarter()
}

// A job that gets stuck at this very moment has lost nothing yet, but its hold-up has begun.
fn Snapshot.stop(edit self) { hold_ups.record(edit @hold_ups, @shop, 0) }
