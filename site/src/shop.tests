import ./craft { Step }
import ./samples { gluing, sewing, ticket }

fn Shop.wait_until(edit self, date: Int, hour: Int) {
  while @now < calendar.november(date, hour) { @pass_quarter() }
}

test "a night counts as drying until the paste is dry, and then as the shop being shut" {
  var shop = Shop()
  shop.wait_until(2, 14)
  shop.apply(:booked(ticket(1, [gluing(16)])))
  shop.wait_until(2, 15)
  shop.apply(:began(1, :ivy, :lying))
  shop.wait_until(2, 16)
  shop.apply(:finished(1))
  shop.apply(:booked(ticket(2, [gluing(16)])))
  shop.wait_until(3, 10)

  // Atlas is dry at 20:00, and is still in the press two hours after opening.
  expect shop.jobs[0].hours() == Hours { handwork: 4, usual_drying: 16, shut: 48, no_binder: 12 }
  expect shop.jobs[1].hours() == Hours { full_press: 4, shut: 60, dry_book: 8 }
  expect shop.hours().total() == (20 + 18) * 4
}

test "work that's left on the bench for the weekend isn't handwork, and the count stops when it goes" {
  var shop = Shop()
  shop.wait_until(6, 16)
  shop.apply(:booked(ticket(1, [sewing])))
  shop.apply(:began(1, :ivy, none))
  shop.wait_until(9, 9)
  shop.apply(:finished(1))
  shop.wait_until(10, 9)
  expect shop.jobs[0].hours() == Hours { handwork: 8, shut: 63 * 4 }
}

test "an event that can't have happened is refused" {
  var shop = Shop()
  shop.apply(:booked(ticket(1, [gluing(4)])))
  shop.apply(:booked(ticket(2, [gluing(4)])))
  shop.apply(:began(1, :ivy, :lying))
  expect shop.apply(:began(2, :ivy, :lying)) fails Impossible.binder_busy
  expect shop.apply(:began(2, :ruth, :lying)) fails Impossible.press_full
  expect shop.apply(:booked(ticket(2, [sewing]))) fails Impossible.booked_twice
  expect shop.apply(:finished(3)) fails Impossible.unknown_job
}

test "Tomas can mend and letter only in a shop with that change, and Ivy never can" {
  tomas_mends = each(false, true)
  var shop = Shop(Changes { tomas_mends })
  shop.apply(:booked(ticket(1, [Step { task: each(:mend, :letter), handwork: 4 }])))
  expect shop.apply(:began(1, :ivy, none)) fails Impossible.wrong_binder
  if tomas_mends {
    expect shop.apply(:began(1, :tomas, none)) succeeds
  } else {
    expect shop.apply(:began(1, :tomas, none)) fails Impossible.wrong_binder
  }
}

test "a book can't go into a press that the shop hasn't got, whatever its ticket says" {
  var shop = Shop()
  shop.apply(:booked(ticket(1, [Step { task: :case_in, handwork: 4, presses: [:second_nipping] }])))
  expect shop.apply(:began(1, :ruth, :second_nipping)) fails Impossible.wrong_press
}
