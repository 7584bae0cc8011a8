import ./calendar { november }
import ./drawn_logs { Moves, log_of }
import ./invention/fortnight
import ./replay
import ./samples { blocked_press }

fn of_bible(now: Time) -> List<HoldUp> {
  replay.at(blocked_press(), now).hold_ups.filter(each => each.job == 2)
}

test "a wait is split where its cause changes, but not by a night" {
  found = of_bible(november(3, 10))
  expect found.map(each => (each.from, each.lost))
    == [(november(2, 8), 4), (november(2, 10), 4), (november(2, 11), 28)]

  // Ivy was busy too, but she can't mend, so she wasn't in the way.
  expect found[0].blockers == [:busy(:ruth, "Cookbook", :task(:sew))]
  expect found[1].blockers == [:wet_book(:lying, "Atlas", :fair)]
  expect found[2].blockers == [:dry_book(:lying, "Atlas", november(2, 11))]
}

test "a hold-up is known from the moment it begins, but its length isn't" {
  expect of_bible(november(2, 10, minutes: 45)).map(each => each.lost) == [4, 3]
  expect of_bible(november(2, 11)).map(each => each.lost) == [4, 4, 0]
}

test "the worst hold-up began before the job was due, and is the earlier of two that tie" {
  found = of_bible(november(3, 10))
  expect worst(found, 2, november(3, 8))?.from == november(2, 11)
  expect worst(found, 2, november(2, 11))?.from == november(2, 8)
  expect worst(found.reversed(), 2, november(2, 11))?.from == november(2, 8)
  expect worst(found, 2, november(2, 8)) is none
  expect worst(found, 3, november(3, 8)) is none
}

test "a job's hold-ups add up to its avoidable delay" {
  snapshot = replay.at(fortnight.entries(), november(each(2..=13), 14))
  for subject in snapshot.shop.jobs {
    own = snapshot.hold_ups.filter(hold_up => hold_up.job == subject.ticket.number)
    expect own.sum(hold_up => hold_up.lost) == subject.hours().avoidable()
    expect own.all(hold_up => not hold_up.blockers.is_empty())
  }
}

test "in any log, a hold-up loses the working quarters straight after it begins" (moves: Moves) {
  snapshot = replay.at(log_of(moves), calendar.end)
  for subject in snapshot.shop.jobs {
    for hold_up in snapshot.hold_ups_of(subject) {
      var unbroken = 0
      for span in subject.history.spans {
        if span.until <= hold_up.from or span.state == :shut { continue }
        if span.state != hold_up.cause { break }
        unbroken += span.until - max(span.from, hold_up.from)
      }

      expect hold_up.lost <= unbroken
    }
  }
}
