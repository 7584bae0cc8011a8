import test_tabs { css }
import ./browsing { clock, open_at }

with test_tabs

test "the day book ends at the playhead, and each line leads to its moment" {
  tab = open_at(13, 12, minutes: 15)
  tab.click("Day book")
  expect tab.texts(css(".note"))[..6] == [
    "12:15 Choir Hymnals left 48¼ h late.",
    "12:15 Ruth began emptying the standing press of Law Reports.",
    "12:15 Tomas began casing in Kitchen Notebook.",
    "12:15 Tomas made the case for Field Sketchbooks.",
    "12:15 Ruth took Choir Hymnals out of the nipping press.",
    "12:00 Ruth began emptying the nipping press of Choir Hymnals.",
  ]

  tab.click(
    css(".note span", text: "Ivy glued the spine of Lichen Thesis, and loaded the lying press.")
  )
  expect clock(tab) == "Monday 2 November 11:45"
  expect tab.texts(css(".day-book h3")) == ["Monday 2 November"] and tab.count(css(".note")) == 11
}

test "the day book notes new jobs and the weather" {
  tab = open_at(11, 15)
  tab.click("Day book")
  lines = tab.texts(css(".note"))
  expect lines[0] == "15:00 The damp lifted."
  expect lines.has("14:00 Bee Journals came in, due Thu 19, 17:00.")
}
