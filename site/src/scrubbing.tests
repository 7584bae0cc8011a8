// What a mouse or a finger on the scrubber does to the clock.
import test_tabs { BrowserTab, css, open_tab, wait }
import ./browsing { clock, lane_of, open_at, open_phone, scrub }
import ./calendar { november, time_text }
import ./scale

with test_tabs

test "scrubbing while it plays pauses it there" {
  tab = open_at(2, 8)
  tab.click("Play")
  wait(1s)
  scrub(tab, 4, 12)
  wait(2s)
  expect clock(tab) == "Wednesday 4 November 12:00" and tab.is_visible("Play")
}

test "dragging the scrubber goes to the day under the pointer" {
  tab = open_tab("/")
  ruler = tab.bounding_box("Moment")
  wednesday = tab.bounding_box(css(".scrubber .day:nth-child(3)"))
  tab.click("Play")
  tab.point_at("Moment", ruler.width / 2.0, 30.0)
  tab.pointer_down()
  tab.point_at("Moment", wednesday.x + wednesday.width / 2.0 - ruler.x, 30.0)
  tab.pointer_up()
  wait(1s)
  expect clock(tab) == "Wednesday 4 November 12:30"
}

fn scrolled(tab: BrowserTab) -> F64 { -tab.bounding_box(css("html")).y }

// Puts a finger on the middle of the scrubber, and slides it to each of these offsets in turn.
fn slide_finger(tab: BrowserTab, path: [(F64, F64)]) {
  start = tab.bounding_box("Moment")
  tab.finger_down("Moment", start.width / 2.0, start.height / 2.0)
  for (right, down) in path {
    moved_by = tab.bounding_box("Moment").y - start.y
    tab.finger_move("Moment", start.width / 2.0 + right, start.height / 2.0 + down - moved_by)
  }
}

test "a swipe up from the scrubber scrolls the page, and leaves the clock" {
  tab = open_phone(390, 800)
  slide_finger(tab, [(0.0, -100.0)])
  tab.finger_up()
  expect scrolled(tab) > 50.0
  expect clock(tab) == "Friday 13 November 11:00"
}

test "a swipe up from the scrubber lets play go on" {
  tab = open_phone(390, 800)
  scrub(tab, 3, 9)
  tab.tap("Play")
  slide_finger(tab, [(0.0, -100.0)])
  tab.finger_up()
  wait(750ms)
  expect scrolled(tab) > 50.0
  expect clock(tab) == "Tuesday 3 November 10:00" and tab.is_visible("Pause")
}

test "a tap on the scrubber goes to its moment, and pauses there" {
  tab = open_phone(390, 800)
  if each(false, true) { tab.tap("Play") }
  tab.tap("Moment")
  wait(1s)
  expect clock(tab) == "Sunday 8 November 00:30" and tab.is_visible("Play")
}

// The page is partway down, so that it can scroll either way.
fn open_scrolled_phone(is_playing: Bool) -> BrowserTab {
  tab = open_phone(390, 800)
  scrub(tab, 3, 9)
  if is_playing { tab.tap("Play") }
  tab.scroll_by(css(".clock"), 0.0, 400.0)
  tab
}

test "no swipe that scrolls moves the clock or the knot, or stops play" {
  set_time_limit(120s)
  is_playing = each(false, true)
  path = each<List<(F64, F64)>>(
    [(0.0, -24.0)],
    [(0.0, 100.0)],
    [(70.0, -80.0)],
    [(-80.0, -80.0)],
    [(80.0, 80.0)],
    [(0.0, -40.0), (150.0, -40.0)],
  )
  tab = open_scrolled_phone(is_playing)
  before = scrolled(tab)
  slide_finger(tab, path)
  expect clock(tab) == "Tuesday 3 November 09:00"

  wait(750ms)
  now = november(3, if is_playing { 10 } else { 9 })
  expect tab.value("Moment") == "{scale.position(now)}"
  tab.finger_up()
  expect scrolled(tab) != before
  expect tab.attribute("Moment", "aria-valuetext") == time_text(now)
  expect tab.is_visible(if is_playing { "Pause" } else { "Play" })

  // The scrubber still works afterwards.
  tab.press_in("Moment", "home")
  expect clock(tab) == "Monday 2 November 08:00"
}

test "a drag that sets out sideways follows the finger and pauses, and doesn't scroll" {
  set_time_limit(120s)
  path = each<List<(F64, F64)>>([(100.0, 0.0)], [(100.0, -90.0)], [(-40.0, 0.0), (100.0, 200.0)])
  tab = open_scrolled_phone(each(false, true))
  before = scrolled(tab)
  slide_finger(tab, path)
  wait(750ms)
  expect clock(tab) == "Wednesday 11 November 13:30" and tab.is_visible("Play")
  tab.finger_up()
  expect clock(tab) == "Wednesday 11 November 13:30" and scrolled(tab) == before
}

test "a finger that wavers is still a tap, and one that's interrupted does nothing" {
  tab = open_phone(390, 800)
  slide_finger(tab, [(6.0, -6.0)])
  tab.cancel_touch()
  expect clock(tab) == "Friday 13 November 11:00"
  slide_finger(tab, [(6.0, -6.0)])
  tab.finger_up()
  expect clock(tab) == "Sunday 8 November 00:30"
}

test "nor does a swipe move the clock from anything else that a tap would" {
  set_time_limit(120s)
  (record, target) = each(
    ("Timeline", "{lane_of("Choir Hymnals")} .bars"),
    ("Timeline", ".late-job:last-child"),
    ("Day book", ".day-book section:first-child .note:last-child"),
  )
  tab = open_phone(390, 800)
  tab.tap(record)
  tab.finger_down(css(target), 20.0, 4.0)
  tab.finger_move(css(target), 20.0, -96.0)
  tab.finger_up()
  expect clock(tab) == "Friday 13 November 11:00"
  tab.tap(css(target))
  expect clock(tab) != "Friday 13 November 11:00"
}

test "the knot keeps up with play under a finger that hasn't moved yet" {
  tab = open_scrolled_phone(true)
  slide_finger(tab, [])
  wait(750ms)
  expect clock(tab) == "Tuesday 3 November 10:00"
  expect tab.value("Moment") == "{scale.position(november(3, 10))}"
}
