// Playing, pausing and starting over.
import test_tabs { open_tab, wait }
import ./browsing { clock, open_at }

with test_tabs

test "the replay plays at the chosen speed, and stays where it's paused" {
  tab = open_tab("/")
  tab.click("Replay the fortnight")
  wait(2100ms)
  tab.click("Pause")
  wait(5s)
  expect clock(tab) == "Monday 2 November 11:00"
  tab.type("Speed", "Slow")
  tab.click("Play")
  wait(2100ms)
  expect clock(tab) == "Monday 2 November 12:00"
}

test "it stops at the end, and Play then begins again" {
  tab = open_at(13, 16)
  tab.click("Play")
  wait(3s)
  expect clock(tab) == "Friday 13 November 17:00"
  tab.click("Play")
  wait(750ms)
  expect clock(tab) == "Monday 2 November 09:00"
}

test "pressing Replay again starts over, at the same pace" {
  tab = open_tab("/")
  tab.click("Replay the fortnight")
  wait(2s)
  tab.click("Replay the fortnight")
  wait(700ms)
  expect clock(tab) == "Monday 2 November 09:00"
}

test "the replay doesn't leap ahead after its tab has been hidden" {
  tab = open_at(2, 8)
  tab.click("Play")
  wait(250ms)
  tab.hide()
  wait(1m)
  tab.show()
  wait(250ms)

  // The minute away counts as a quarter of a second.
  expect clock(tab) == "Monday 2 November 09:00"
}
