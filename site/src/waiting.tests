import ./changes { as_it_happened }
import ./samples { casing_in, ticket }

const noon = calendar.november(2, 12)
const night = calendar.november(2, 23)

fn pressed(number: Int, press: Press, is_dry: Bool) -> Job {
  var book = Job(ticket(number, [casing_in(1)]), 0)
  book.begin_step(:tomas, press, as_it_happened)
  book.finish_handwork(0)
  if is_dry { book.spend_quarter(:usual_drying, :fair) }
  book
}

test "a wait is put down to a press only if every press that would do is full" {
  waiter = Job(ticket(3, [casing_in(1)]), 0)
  dry = pressed(1, :nipping, true)
  wet = pressed(1, :nipping, false)
  other = pressed(2, :standing, false)
  expect activity(waiter, [dry, waiter], noon) == :no_binder
  expect activity(waiter, [wet, other, waiter], noon) == :full_press
  expect activity(waiter, [dry, other, waiter], noon) == :dry_book
  expect activity(waiter, [dry, other, waiter], night) == :shut
}

test "a wet book dries by night, and a dry one waits for a binder by day" {
  expect activity(pressed(1, :nipping, false), [], night) == :usual_drying
  expect activity(pressed(1, :nipping, true), [], night) == :shut
  expect activity(pressed(1, :nipping, true), [], noon) == :no_binder
}
