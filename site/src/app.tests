// The brief's two rules, checked on what the page really shows.
import test_tabs { BrowserTab, css, open_tab, wait }
import ./browsing {
  cells_of, choose_in_ledger, choose_in_timeline, choose_late, clock, everything_shown, open_at,
  scrub, switch_on,
}
import ./samples { all_but_the_air }

with test_tabs

// Reads a figure such as "12¾ h" as a number of quarters.
fn quarters(figure: Str) -> Int {
  number = figure.strip_suffix(" h") else panic("that isn't a number of hours")
  for i, fraction in ["¼", "½", "¾"] {
    if number.strip_suffix(fraction) is some(whole) { return quarters("0{whole} h") + i + 1 }
  }

  4 * (number.to_int() else panic("that isn't a number of hours"))
}

test "a moment looks the same played forward or scrubbed back to" {
  set_time_limit(120s)
  tab = open_tab("/")
  tab.set_frame_rate(4)
  if each(false, true) { choose_late(tab, "Choir Hymnals") }
  if each(false, true) { switch_on(tab, all_but_the_air) }
  tab.type("Speed", "Fast")
  tab.click("Replay the fortnight")
  wait(each(4s, 11s, 17s))
  tab.click("Pause")
  place = tab.value("Moment")
  played = everything_shown(tab)

  tab.click("Go to the end")
  expect everything_shown(tab) != played
  tab.type("Moment", place)
  expect everything_shown(tab) == played
}

test "the hours on show add up to the stays on show, by day and by night" {
  set_time_limit(120s)
  tab = open_tab("/")
  if each(false, true) { switch_on(tab, all_but_the_air) }
  tab.click("Ledger")
  for date in 3..=13 {
    scrub(tab, date, if date % 2 == 0 { 3 } else { 14 }, minutes: 45)
    rows = cells_of(tab, ".ledger")
    expect rows.size >= 5 and rows.all(row => row.size == 7)
    for row in rows {
      expect row[1..5].sum(cell => quarters(cell)) == quarters(row[5])
    }

    heads = tab.texts(css(".head dd")).map(figure => quarters(figure))
    parts = tab.texts(css(".part dd")).map(figure => quarters(figure))
    expect heads.sum() == quarters(tab.texts(css(".total dd"))[0])
    expect heads[1] == parts[..2].sum() and heads[2] == parts[2..].sum()
  }
}

fn points(figure: Str) -> Int {
  figure.strip_suffix("%")?.to_int() else panic("that isn't a share")
}

// Turns shares on and off, and holds the account on show to its own hours.
fn expect_fair_shares(tab: BrowserTab) {
  in_hours = tab.texts(css(".account dd"))
  tab.click("Shares of the stay")
  in_shares = tab.texts(css(".account dd"))
  heads = tab.texts(css(".head dd")).map(figure => points(figure))
  parts = tab.texts(css(".part dd")).map(figure => points(figure))
  expect heads.sum() == 100 and heads[1] == parts[..2].sum() and heads[2] == parts[2..].sum()
  expect tab.texts(css(".brace dd")) == ["{parts[2..5].sum()}%"]
  expect in_shares[10] == "100% of {in_hours[10]}"
  stay = quarters(in_hours[10])
  for i in 0..10 {
    expect (points(in_shares[i]) * stay - 100 * quarters(in_hours[i])).abs() < stay
  }

  tab.click("Shares of the stay")
}

test "the shares on show add up, and each is less than a point from its hours" {
  set_time_limit(120s)
  tab = open_tab("/")
  if each(false, true) { choose_in_timeline(tab, "Choir Hymnals") }
  if each(false, true) { switch_on(tab, all_but_the_air) }
  for date in 3..=13 {
    scrub(tab, date, if date % 2 == 0 { 3 } else { 14 }, minutes: 45)
    expect_fair_shares(tab)
  }
}

test "a job's shares read the same in the ledger, on its sheet and among the late jobs" {
  set_time_limit(120s)
  tab = open_at(13, 17)
  if each(false, true) { switch_on(tab, all_but_the_air) }
  tab.click("Ledger")
  tab.click("Shares of the stay")
  late = tab.texts(css(".late-job cite"))
  lines = tab.texts(css(".late-job small"))
  rows = cells_of(tab, ".ledger")
  expect rows.size == 14 and rows.all(row => row.size == 7) and not late.is_empty()
  for row in rows {
    choose_in_ledger(tab, row[0])
    tab.click("Go to the end")
    delay = "{points(row[3]) + points(row[4])}%"
    expect row[1..5].sum(cell => points(cell)) == 100
    expect tab.texts(css(".account :is(.head, .brace, .is-shut, .total) dd"))
      == [row[1], row[2], delay, row[3], row[4], "100% of {row[5]}"]
    if late.find(row[0]) is some(i) {
      expect lines[i] == "{row[1]} handwork · {row[2]} drying · {delay} delay ({row[3]} avoidable)"
    }
  }
}

test "pressing Replay again starts over, at the same pace" {
  tab = open_tab("/")
  tab.click("Replay the fortnight")
  wait(2s)
  tab.click("Replay the fortnight")
  wait(700ms)
  expect clock(tab) == "Monday 2 November 09:00"
}

test "the page survives being used at random" {
  set_time_limit(120s)
  tab = open_tab("/")
  tab.set_frame_rate(4)
  tab.run_random_steps(60)
}

test "the page fits a phone" {
  set_time_limit(120s)
  tab = open_tab("/")
  tab.resize(360, 740)
  for record in ["Ledger", "Day book", "Timeline"] {
    tab.click(record)
    expect not tab.overflows_horizontally(css("html"))
  }

  choose_late(tab, "Kitchen Notebook")
  expect not tab.overflows_horizontally(css("html"))
}
