import test_tabs { css, open_tab }
import ./browsing { clock, open_at, scrub }

with test_tabs

test "the clock says whether the shop is open and the air is damp" {
  tab = open_at(9, 10, minutes: 45)
  expect clock(tab) == "Monday 9 November 10:45"
  expect tab.texts(css(".conditions span")) == ["Shop open", "Fair air"]
  scrub(tab, 9, 17)
  expect tab.texts(css(".conditions span")) == ["Shop shut", "Damp air"]
}

test "the buttons step by an hour, and never leave the fortnight" {
  tab = open_tab("/")
  tab.click("Go to the end")
  tab.click("Forward an hour")
  tab.click("Back an hour")
  expect clock(tab) == "Friday 13 November 16:00"
  tab.click("Go to the start")
  tab.click("Back an hour")
  tab.click("Forward an hour")
  expect clock(tab) == "Monday 2 November 09:00"
}

test "the scrubber shows the damp and the stuck jobs only as far as the playhead" {
  tab = open_at(2, 16, minutes: 30)

  // The Bible is stuck from 12:00, and Harbour Logs too from 13:45 until 16:00.
  heights = [1, 2, 3].map(n => tab.bounding_box(css(".skyline:nth-child({n})")).height)
  expect heights == [5.0, 10.0, 5.0] and tab.count(css(".skyline")) == 3
  expect tab.count(css(".damp-spell")) == 0

  scrub(tab, 10, 8)
  damp = tab.bounding_box(css(".damp-spell"))
  tuesday = tab.bounding_box(css(".scrubber .day:nth-child(7)"))
  expect (damp.x + damp.width - tuesday.x).abs() < 0.5
}
