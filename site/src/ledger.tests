import test_tabs { css, open_tab }
import ./browsing { choose_in_ledger, clock, open_at, open_in_shares, rows_of }

with test_tabs

test "the ledger has a row for each job that has come in" {
  tab = open_at(2, 12, minutes: 30)
  tab.click("Ledger")
  expect rows_of(tab, ".ledger") == [
    "Parish Registers|4½ h|0 h|0 h|0 h|4½ h|In the shop",
    "Lichen Thesis|3¾ h|¾ h|0 h|0 h|4½ h|In the shop",
    "Harbour Logs|4½ h|0 h|0 h|0 h|4½ h|In the shop",
    "Family Bible|0 h|0 h|½ h|0 h|½ h|In the shop",
  ]
}

test "the ledger sorts by hours, and a late job in it leads to where it got stuck" {
  tab = open_tab("/")
  tab.click("Ledger")
  for _ in 0..2 { tab.click(css(".ledger th:nth-child(3) button")) }
  expect tab.texts(css(".ledger cite"))[..2] == ["County Atlas", "Wedding Album"]
  expect rows_of(tab, ".ledger")[1]
    == "Wedding Album|12¾ h|43 h|22½ h|113½ h|191¾ h|Left 39¾ h late"
  choose_in_ledger(tab, "County Atlas")
  expect clock(tab) == "Monday 9 November 08:00"
}

test "the ledger sorts by shares while they're on, and by hours again once they're off" {
  tab = open_in_shares(13, 11)
  tab.click("Ledger")
  expect rows_of(tab, ".ledger").has("Tide Poems|23%|0%|1%|76%|102¼ h|Left on time")
  for _ in 0..2 { tab.click(css(".ledger th:nth-child(4) button")) }
  avoidable = css(".ledger tbody tr > :is(:first-child, :nth-child(4))")
  expect tab.texts(avoidable)[..4] == ["Kitchen Notebook", "28%", "Bee Journals", "22%"]
  tab.click("Shares of the stay")
  expect tab.texts(avoidable)[..4] == ["Choir Hymnals", "39½ h", "Kitchen Notebook", "27½ h"]
}

test "each of the four columns sorts by the shares that it shows" {
  tab = open_in_shares(13, 11)
  tab.click("Ledger")
  column = each(2..=5)
  tab.click(css(".ledger th:nth-child({column}) button"))
  shown = tab.texts(css(".ledger td:nth-child({column})"))
    .filter_map(cell => (try cell.strip_suffix("%")).to_int())
  expect shown.size == 14 and shown == shown.sorted()
}

// Family Bible has just come in. It was booked last, so it stays behind any job that it ties with.
test "a job with no stay yet has dashes, which sort as 0%" {
  tab = open_in_shares(2, 12)
  tab.click("Ledger")
  tab.click(css(".ledger th:nth-child(3) button"))
  expect rows_of(tab, ".ledger") == [
    "Parish Registers|100%|0%|0%|0%|4 h|In the shop",
    "Harbour Logs|100%|0%|0%|0%|4 h|In the shop",
    "Family Bible|–|–|–|–|0 h|In the shop",
    "Lichen Thesis|94%|6%|0%|0%|4 h|In the shop",
  ]
}

test "a changed shop has its own shares, and going back to what happened leaves them on" {
  tab = open_in_shares(13, 11)
  tab.click("Ledger")
  tab.click("Empty presses first")
  expect rows_of(tab, ".ledger")[1] == "Lichen Thesis|26%|47%|4%|23%|53 h|Left on time"
  tab.click("Comparison")
  expect rows_of(tab, ".verdicts").has("Lichen Thesis|Left on time|Left on time|22 h sooner")
  tab.click("Ledger")
  tab.click("As it happened")
  expect tab.is_checked("Shares of the stay") and tab.count(css(".notice p")) == 0

  // Its 13¾, 25 and 36¼ hours are 18⅓%, 33⅓% and 48⅓%, so the first gets the spare point.
  expect rows_of(tab, ".ledger")[1] == "Lichen Thesis|19%|33%|12%|36%|75 h|Left on time"
}
