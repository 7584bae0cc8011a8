// The page as a whole: it keeps the brief's two rules, and survives any use. That nothing from
// later leaks in is the subject of leaks.tests.
import test_tabs { css, open_tab, wait }
import ./browsing { cells_of, choose_late, everything_shown, quarters, scrub, switch_on }
import ./samples { all_but_the_air }

with test_tabs

test "a moment looks the same played forward or scrubbed back to" {
  set_time_limit(120s)
  tab = open_tab("/")
  tab.set_frame_rate(4)
  if each(false, true) { choose_late(tab, "Choir Hymnals") }
  if each(false, true) { switch_on(tab, all_but_the_air) }
  tab.type("Speed", "Fast")
  tab.click("Replay the fortnight")
  wait(each(4s, 11s, 17s))
  tab.click("Pause")
  place = tab.value("Moment")
  played = everything_shown(tab)

  tab.click("Go to the end")
  expect everything_shown(tab) != played
  tab.type("Moment", place)
  expect everything_shown(tab) == played
}

test "the hours on show add up to the stays on show, by day and by night" {
  set_time_limit(120s)
  tab = open_tab("/")
  if each(false, true) { switch_on(tab, all_but_the_air) }
  tab.click("Ledger")
  for date in 3..=13 {
    scrub(tab, date, if date % 2 == 0 { 3 } else { 14 }, minutes: 45)
    rows = cells_of(tab, ".ledger")
    expect rows.size >= 5 and rows.all(row => row.size == 7)
    for row in rows {
      expect row[1..5].sum(cell => quarters(cell)) == quarters(row[5])
    }

    heads = tab.texts(css(".head dd")).map(figure => quarters(figure))
    parts = tab.texts(css(".part dd")).map(figure => quarters(figure))
    expect heads.sum() == quarters(tab.texts(css(".total dd"))[0])
    expect heads[1] == parts[..2].sum() and heads[2] == parts[2..].sum()
  }
}

test "the page survives being used at random" {
  set_time_limit(120s)
  tab = open_tab("/")
  tab.set_frame_rate(4)
  tab.run_random_steps(60)
}
