// Whatever the window's size, nothing is hidden or out of the keyboard's reach.
import test_tabs { BrowserTab, css, open_tab, wait }
import ./browsing { choose_late, open_at }

with test_tabs

fn bottom_of(tab: BrowserTab, target: Str) -> F64 {
  drawn = tab.bounding_box(target)
  drawn.y + drawn.height
}

fn is_below_the_bar(tab: BrowserTab, target: Str) -> Bool {
  tab.bounding_box(target).y >= bottom_of(tab, css(".transport"))
}

test "a job's sheet keeps its way back in sight at the foot of the page" {
  tab = open_tab("/")
  choose_late(tab, "County Atlas")
  tab.scroll_by(css(".presses"), 0.0, 5000.0)
  wait(1s)
  expect is_below_the_bar(tab, "Back to the late jobs")
}

test "tabbing back up to the records' tabs brings them into sight" {
  tab = open_tab("/")
  tab.resize(700, 500)
  tab.focus(css(".lane-114 button"))
  for _ in 0..15 { tab.press("shift+tab") }
  expect tab.is_focused("Timeline")
  expect is_below_the_bar(tab, "Timeline")
}
