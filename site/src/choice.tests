// Where a sheet's buttons go, whatever has been done since its job was chosen.
import test_tabs { css, open_tab }
import ./browsing { choose_late, clock, open_at, scrub }

with test_tabs

test "a job that was chosen early got stuck where its sheet now says" {
  tab = open_at(10, 13)
  tab.click("Tomas mends and letters")
  choose_late(tab, "County Atlas")
  expect clock(tab) == "Wednesday 4 November 10:00"
  tab.click("Go to the end")
  for _ in 0..2 {
    tab.click("When it got stuck")
    expect clock(tab) == "Monday 9 November 15:30"
    expect tab.texts(css(".obstacle li")) == ["Family Bible was going into the standing press."]
  }

  tab.click("When you chose it")
  expect clock(tab) == "Tuesday 10 November 13:00"
}

test "a job that was chosen at the end got stuck where its sheet says at an earlier moment" {
  tab = open_at(13, 17)
  tab.click("Tomas mends and letters")
  choose_late(tab, "County Atlas")
  expect clock(tab) == "Monday 9 November 15:30"
  scrub(tab, 10, 13)
  expect tab.has_text(css(".obstacle"), "Got stuck Wed 4, 10:00")
  tab.click("When it got stuck")
  expect clock(tab) == "Wednesday 4 November 10:00"
}

test "the button follows the sheet in another shop too" {
  tab = open_at(11, 12)
  tab.click("A second nipping press")
  tab.click("A dehumidifier")
  choose_late(tab, "Wedding Album")
  expect clock(tab) == "Thursday 5 November 08:00"
  tab.click("Go to the end")
  tab.click("When it got stuck")
  expect clock(tab) == "Tuesday 10 November 15:00"
  expect tab.texts(css(".obstacle li")) == ["Ruth was sewing Council Minutes."]
}
