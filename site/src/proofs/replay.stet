// Why a replay to one moment passes through the replays to all the earlier ones.
part of replay

// The replay's steps as functions, since a proof can't make a call that edits. To a proof, each is
// none if it panics.
fn at_opening(changes: Changes) -> Snapshot? { Snapshot { shop: Shop(changes) } }

fn Snapshot.after_event(self, event: Event) -> Snapshot? {
  var next = self
  next.apply(event)
  next
}

fn Snapshot.after_quarter(self) -> Snapshot? {
  var next = self
  next.pass_quarter()
  next
}

fn Snapshot.stopped(self) -> Snapshot? {
  var next = self
  next.stop()
  next
}

// Where a replay has got to by `time`, once it has applied `done`.
spec fn replayed(done: [Entry], time: Time, changes: Changes) -> Snapshot? {
  decreases done.size + max(0, time - calendar.start)

  if done.last() is some(last) and (last.at >= time or time <= calendar.start) {
    return (try replayed(done[..done.size - 1], time, changes)).after_event(last.event)
  }

  if time <= calendar.start {
    at_opening(changes)
  } else {
    (try replayed(done, time - 1, changes)).after_quarter()
  }
}

spec fn Snapshot.is_replay_of(self, done: [Entry]) -> Bool {
  identical(replayed(done, @shop.now, @shop.changes), some(self))
    and every entry in done { entry.at <= @shop.now }
}

spec fn shown_at(done: [Entry], time: Time, changes: Changes) -> Snapshot? {
  (try replayed(done, time, changes)).stopped()
}

spec fn began_on_the_way(hold_up: HoldUp, done: [Entry], changes: Changes) -> Bool {
  replayed(up_to(done, hold_up.from), hold_up.from, changes) is some(then)
    and hold_up.begins_in(then.shop, then.hold_ups)
    and blame.is_true_of(hold_up, then.shop)
}

proof fn hold_ups_began_on_the_way(done: [Entry], time: Time, changes: Changes) {
  require is_in_order(done) and time >= calendar.start
  decreases done.size + time - calendar.start
  claim if replayed(done, time, changes) is some(reached) {
    reached.shop.now == time and every hold_up in reached.hold_ups {
      calendar.start <= hold_up.from < time and began_on_the_way(hold_up, done, changes)
    }
  }

  if done.last() is some(last) and (last.at >= time or time <= calendar.start) {
    before = done[..done.size - 1]
    hold_ups_began_on_the_way(before, time, changes)
    prove every earlier in calendar.start..time {
      identical(up_to(done, earlier), up_to(before, earlier))
    }
  } else if time > calendar.start {
    hold_ups_began_on_the_way(done, time - 1, changes)
    prove identical(up_to(done, time - 1), done)
  }
}

proof fn shown_hold_ups_began_on_the_way(
  done: [Entry],
  now: Time,
  changes: Changes,
  hold_up: HoldUp,
) {
  require is_in_order(done) and now >= calendar.start and every entry in done { entry.at <= now }
  require shown_at(done, now, changes) is some(shown)
    and any each in shown.hold_ups { identical(each, hold_up) }
  claim calendar.start <= hold_up.from <= now and began_on_the_way(hold_up, done, changes)

  hold_ups_began_on_the_way(done, now, changes)
  prove identical(up_to(done, now), done)
}

proof fn stopping_shows_what_begins(done: [Entry], changes: Changes, hold_up: HoldUp) {
  require replayed(done, hold_up.from, changes) is some(then)
    and hold_up.begins_in(then.shop, then.hold_ups)
    and blame.is_true_of(hold_up, then.shop)
  claim if shown_at(done, hold_up.from, changes) is some(shown) { shown.bears_out(hold_up) }
}
