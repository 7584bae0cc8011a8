// A tooltip is as true of the moment on the clock as the rest of the page.
import test_tabs { BrowserTab, css, open_tab, role, wait }
import ./browsing { clock }

with test_tabs

fn tooltip(tab: BrowserTab) -> Text? { tab.texts(role(:tooltip)).first() }

const last_red_bar = ".lane-110 .is-dry_book[data-tip$='Fri 13, 08:00']"

test "a tooltip that opened during play doesn't keep its hours" {
  tab = open_tab("/")
  tab.click("Play")
  tab.hover(css(last_red_bar))
  wait(6s)
  expect clock(tab) == "Friday 13 November 17:00"
  expect tooltip(tab) is none
    or tooltip(tab) == "No press: dry book in it · 4¼ h from Fri 13, 08:00"
}

test "with the clock paused, a tooltip opens and stays open" {
  tab = open_tab("/")
  tab.hover(css(last_red_bar))
  for _ in 0..3 {
    wait(1s)
    expect tooltip(tab) == "No press: dry book in it · 3 h from Fri 13, 08:00"
  }
}
