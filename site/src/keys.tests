import test_tabs { open_tab, wait }
import ./browsing { choose_late, clock, open_at, scrub_to }

with test_tabs

test "the keys step by their own lengths, whether or not the scrubber has the focus" {
  tab = open_at(4, 12)
  tab.focus(each("Moment", "Play"))
  for (key, expected) in [
    ("right", "Wednesday 4 November 12:15"),
    ("shift+right", "Wednesday 4 November 13:15"),
    ("]", "Thursday 5 November 13:15"),
    ("left", "Thursday 5 November 13:00"),
    ("shift+left", "Thursday 5 November 12:00"),
    ("[", "Wednesday 4 November 12:00"),
  ] {
    tab.press(key)
    expect clock(tab) == expected
  }

  tab.press("p")
  wait(750ms)
  tab.press("p")
  wait(2s)
  expect clock(tab) == "Wednesday 4 November 13:00"
}

test "an arrow among the tabs changes the tab, and not the moment" {
  tab = open_tab("/")
  tab.press_in("Timeline", "right")
  expect tab.is_visible("Avoidable delay") and clock(tab) == "Friday 13 November 11:00"
}

test "Escape closes the help, and then the job sheet" {
  tab = open_tab("/")
  choose_late(tab, "County Atlas")
  tab.click("How it’s counted")
  expect tab.is_visible("Forward a day")
  tab.press("escape")
  expect not tab.is_visible("Forward a day") and tab.is_visible("Job sheet")
  tab.press("escape")
  expect not tab.is_visible("Job sheet")
}

test "the up arrow moves the scrubber on from opening" {
  tab = open_at(4, 8)
  tab.press_in("Moment", "up")
  expect clock(tab) == "Wednesday 4 November 08:15"
}

test "each arrow moves the scrubber by a quarter, at any time of the day or night" {
  set_time_limit(120s)
  (key, length) = each(("up", 1), ("right", 1), ("down", -1), ("left", -1))
  from = calendar.november(4, 12)
  tab = open_tab("/")
  scrub_to(tab, from)
  for presses in 1..=day {
    tab.press_in("Moment", key)
    expect tab.attribute("Moment", "aria-valuetext") == calendar.time_text(from + presses * length)
  }
}
