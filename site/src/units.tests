import test_tabs { BrowserTab, css, open_tab, wait }
import ./browsing {
  cells_of, choose_in_comparison, choose_in_ledger, choose_in_timeline, choose_late, clock,
  everything_shown, open_at, open_in_shares, quarters, rows_of, scrub, switch_on,
}
import ./samples { all_but_the_air }

with test_tabs

const switch_label = "Shares of the stay"

// Handwork; drying and its two lines; delay, three waits, avoidable and shop shut; and the foot.
fn account(tab: BrowserTab) -> Text { tab.texts(css(".account dd")).join("|") }

test "the shop's account is in shares of all the stays, under a sentence in hours" {
  tab = open_in_shares(13, 11)
  expect account(tab) == "14%|16%|13%|3%|70%|2%|2%|8%|12%|58%|100% of 1698 h"
  expect tab.texts(css(".finding strong")) == ["95%", "267½ h", "199¾ h"]
}

test "a late job's line is in shares, and its lateness in hours" {
  tab = open_in_shares(13, 11)
  expect tab.texts(css(".late-job:first-of-type :is(cite, .late, small)"))
    == ["Choir Hymnals", "47 h overdue", "10% handwork · 10% drying · 80% delay (15% avoidable)"]
  expect tab.texts(css(".late-job:last-of-type :is(cite, .late, small)"))
    == ["Kitchen Notebook", "1 h overdue", "9% handwork · 2% drying · 89% delay (28% avoidable)"]
}

test "a sheet's account turns to shares, and the clock and the sheet's buttons stay" {
  tab = open_tab("/")
  choose_late(tab, "Choir Hymnals")
  tab.click(switch_label)
  expect clock(tab) == "Monday 9 November 15:45"
  expect account(tab) == "14%|5%|4%|1%|81%|0%|3%|7%|10%|71%|100% of 170¾ h"
  for button in ["When it got stuck", "When you chose it", "Back to the late jobs"] {
    expect tab.is_visible(button)
  }
}

test "in a changed shop, a sheet's account turns to shares, and the table beside it stays" {
  tab = open_at(5, 9)
  tab.click("Empty presses first")
  choose_in_comparison(tab, "Lichen Thesis")
  beside = rows_of(tab, ".beside")
  tab.click(switch_label)
  expect account(tab) == "26%|47%|47%|0%|27%|0%|0%|4%|4%|23%|100% of 53 h"
  expect rows_of(tab, ".beside") == beside and beside.size == 11
}

test "with no stay yet, each share is a dash" {
  tab = open_in_shares(2, 8)
  expect account(tab) == "–|–|–|–|–|–|–|–|–|–|0 h"
  scrub(tab, 2, 12)
  choose_in_timeline(tab, "Family Bible")
  expect account(tab) == "–|–|–|–|–|–|–|–|–|–|0 h"
  scrub(tab, 2, 12, minutes: 15)
  expect account(tab) == "0%|0%|0%|0%|100%|0%|0%|100%|100%|0%|100% of ¼ h"
}

fn points(figure: Str) -> Int {
  figure.strip_suffix("%")?.to_int() else panic("that isn't a share")
}

// Turns shares on and off, and holds the account on show to its own hours.
fn expect_fair_shares(tab: BrowserTab) {
  in_hours = tab.texts(css(".account dd"))
  tab.click(switch_label)
  in_shares = tab.texts(css(".account dd"))
  heads = tab.texts(css(".head dd")).map(figure => points(figure))
  parts = tab.texts(css(".part dd")).map(figure => points(figure))
  expect heads.sum() == 100 and heads[1] == parts[..2].sum() and heads[2] == parts[2..].sum()
  expect tab.texts(css(".brace dd")) == ["{parts[2..5].sum()}%"]
  expect in_shares[10] == "100% of {in_hours[10]}"
  stay = quarters(in_hours[10])
  for i in 0..10 {
    expect (points(in_shares[i]) * stay - 100 * quarters(in_hours[i])).abs() < stay
  }

  tab.click(switch_label)
}

test "the shares on show add up, and each is less than a point from its hours" {
  set_time_limit(120s)
  tab = open_tab("/")
  if each(false, true) { choose_in_timeline(tab, "Choir Hymnals") }
  if each(false, true) { switch_on(tab, all_but_the_air) }
  for date in 3..=13 {
    scrub(tab, date, if date % 2 == 0 { 3 } else { 14 }, minutes: 45)
    expect_fair_shares(tab)
  }
}

test "a job's shares read the same in the ledger, on its sheet and among the late jobs" {
  set_time_limit(120s)
  tab = open_at(13, 17)
  if each(false, true) { switch_on(tab, all_but_the_air) }
  tab.click("Ledger")
  tab.click(switch_label)
  late = tab.texts(css(".late-job cite"))
  lines = tab.texts(css(".late-job small"))
  rows = cells_of(tab, ".ledger")
  expect rows.size == 14 and rows.all(row => row.size == 7) and not late.is_empty()
  for row in rows {
    choose_in_ledger(tab, row[0])
    tab.click("Go to the end")
    delay = "{points(row[3]) + points(row[4])}%"
    expect row[1..5].sum(cell => points(cell)) == 100
    expect tab.texts(css(".account :is(.head, .brace, .is-shut, .total) dd"))
      == [row[1], row[2], delay, row[3], row[4], "100% of {row[5]}"]
    if late.find(row[0]) is some(i) {
      expect lines[i] == "{row[1]} handwork · {row[2]} drying · {delay} delay ({row[3]} avoidable)"
    }
  }
}

test "the page opens in hours, and is just as it was once shares are off again" {
  tab = open_tab("/")
  if each(false, true) { choose_late(tab, "Wedding Album") }
  expect not tab.is_checked(switch_label)
  before = everything_shown(tab)
  tab.click(switch_label)
  expect tab.is_checked(switch_label) and tab.count(css(".notice p")) == 0
  tab.click(switch_label)
  expect everything_shown(tab) == before
}

test "hold-ups, the comparison and the other records stay in hours" {
  tab = open_tab("/")
  tab.click("Empty presses first")
  choose_late(tab, "Parish Registers")
  tab.click("When you chose it")
  tab.click(each("Comparison", "Timeline", "Day book"))
  the_rest = css(".transport, .floor, .margin section > :not(.account), .panel")
  before = tab.texts(the_rest)
  tab.click(switch_label)
  expect tab.texts(the_rest) == before and account(tab).contains("100% of")
  expect tab.count(css(".beside")) == 1 and tab.count(css(".hold-up")) > 0
}

test "the switch neither moves the clock nor starts or stops play" {
  tab = open_in_shares(4, 12)
  wait(1s)
  expect clock(tab) == "Wednesday 4 November 12:00" and tab.is_visible("Play")
  tab.click("Play")
  for _ in 0..2 {
    before = clock(tab)
    tab.click(switch_label)
    expect clock(tab) == before
    wait(750ms)
    expect clock(tab) != before and tab.is_visible("Pause")
  }
}

test "the keyboard reaches the switch, and turns it on and off" {
  tab = open_tab("/")
  tab.focus("Speed")
  for _ in 0..2 { tab.press("tab") }
  for foot in ["100% of 1698 h", "1698 h"] {
    tab.press("space")
    expect tab.is_focused(switch_label) and tab.texts(css(".total dd")) == [foot]
  }
}

test "the help explains the shares, and how they're rounded" {
  tab = open_tab("/")
  tab.click("How it’s counted")
  for words in [switch_label, "shares of the stay so far", "add up to each subtotal and to 100%"] {
    expect tab.has_text(css(".help"), words)
  }
}
