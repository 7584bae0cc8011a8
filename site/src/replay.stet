// Replays a log of events. All that the page shows comes from one Snapshot, which is built afresh
// from the start of the log for each moment, so it can't matter how that moment was reached.
import ./calendar { Quarters, Time }
import ./craft { JobNumber }
import ./hold_ups { HoldUp }
import ./job { Job }
import ./notes { Note }
import ./shop { Event, Shop }
import ./usage { Usage }

pub data Entry { at: Time, event: Event }

pub type Snapshot {
  pub readonly shop: Shop,
  pub readonly hold_ups: List<HoldUp> = [],
  pub readonly usage: Usage = Usage(),
  written: List<Note> = [],
}
  // A job's hold-ups add up to its avoidable delay, and nothing is lost before it comes in.
  claim every each in @shop.jobs {
    hold_ups.lost_by(@hold_ups, each.ticket.number) == avoidable_time(each)
  }
  claim every number: JobNumber {
    if @shop.find(number) is none { hold_ups.lost_by(@hold_ups, number) == 0 }
  }

spec fn avoidable_time(subject: Job) -> Quarters {
  history = subject.history
  history.time_in(:dry_book) + history.time_in(:full_press) + history.time_in(:no_binder)
}

// The same, in terms of the list and the figure that a job's sheet is given.
pub proof fn hold_ups_add_up_to_the_avoidable_delay(snapshot: Snapshot, index: Size) {
  require index < snapshot.shop.jobs.size

  spec subject = snapshot.shop.jobs[index]
  claim snapshot.hold_ups_of(subject).sum(each => each.lost) == subject.hours().avoidable()
}

// The log needn't be in order of time. Entries with the same time happen in the order they're
// listed.
pub fn at(log: [Entry], now: Time) -> Snapshot {
  require now >= calendar.start
  claim result.shop.now == now

  play(log.filter(entry => entry.at <= now), now)
}

// Two logs that agree up to a moment show the same at that moment, whatever happens afterward.
pub proof fn nothing_later_leaks_in(log: [Entry], other: [Entry], now: Time) {
  require now >= calendar.start
  require identical(log.filter(entry => entry.at <= now), other.filter(entry => entry.at <= now))
  claim if at(log, now) returns shown and at(other, now) returns also_shown {
    identical(shown, also_shown)
  }
}

pub fn Snapshot.day_book(self) -> List<Note> {
  (@written + @shop.jobs.filter_map(notes.of_leaving)).sorted_by(note => note.at)
}

pub fn Snapshot.hold_ups_of(self, subject: Job) -> List<HoldUp> {
  @hold_ups.filter(each => each.job == subject.ticket.number)
}

pub fn Snapshot.current_hold_up(self, subject: Job) -> HoldUp? {
  if @shop.cause_of_delay(subject) is none { none } else { @hold_ups_of(subject).last() }
}

pub fn Snapshot.worst_hold_up(self, subject: Job) -> HoldUp? {
  hold_ups.worst(@hold_ups, subject.ticket.number, subject.ticket.due)
}

fn play(past: [Entry], now: Time) -> Snapshot {
  var snapshot = Snapshot { shop: Shop() }
  for entry in past.sorted_by(each => each.at) {
    snapshot.run_until(entry.at)
    snapshot.apply(entry.event)
  }

  snapshot.run_until(now)

  // A job that gets stuck at this very moment has lost nothing yet, but its hold-up has begun.
  hold_ups.record(edit snapshot.hold_ups, snapshot.shop, 0)
  snapshot
}

fn Snapshot.apply(edit self, event: Event) {
  @written.push(notes.of_event(event, @shop))
  @shop.apply(event) catch _ { panic("the log has an event that can't have happened") }
}

fn Snapshot.run_until(edit self, time: Time) {
  claim @shop.now == max(old @shop.now, time)

  while @shop.now < time {
    hold_ups.record(edit @hold_ups, @shop, 1)
    @usage.add_quarter(@shop)
    @shop.pass_quarter()
  }
}
