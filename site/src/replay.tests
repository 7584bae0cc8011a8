import sim
import tasks
import ./calendar { november }
import ./samples { blocked_press, sewing, ticket }

test "an event shows from its own moment, and not a quarter sooner" {
  expect at(blocked_press(), november(2, 8, minutes: 45)).shop.jobs[2].left_at() is none
  expect at(blocked_press(), november(2, 9)).shop.jobs[2].left_at() == november(2, 9)
}

test "the drying that remains knows nothing of damp that's still to come" {
  forecasts = [november(3, 10, minutes: 45), november(3, 11)].map(now => {
    then = at(blocked_press(), now).shop
    if then.jobs[1].stage is :drying(paste, _) { paste.time_left(then.air) } else { 0 }
  })

  expect forecasts == [5, 8]
}

test "a log may be empty, or out of order" {
  expect at([], calendar.end).shop.hours().total() == 0
  latest_first = blocked_press().sorted_by(entry => -entry.at)
  expect at(latest_first, calendar.end) == at(blocked_press(), calendar.end)
}

fn stay_if_booked_at(time: Time) -> Int {
  log = [Entry { at: time, event: :booked(ticket(1, [sewing])) }]
  tasks.isolated(() => at(log, november(2, 9)).shop.jobs[0].stay(november(2, 9)))
}

test "an event from before the fortnight is refused, and not moved to its first morning" {
  expect stay_if_booked_at(november(2, 8)) == 4
  sim.allow_panics(1)
  expect stay_if_booked_at(november(2, 7, minutes: 45)) fails _
}
