import test_tabs { css, open_tab }
import ./browsing { clock, open_at }

with test_tabs

test "the ledger has a row for each job that has come in" {
  tab = open_at(2, 12, minutes: 30)
  tab.click("Ledger")
  expect tab.texts(css(".ledger tbody :is(th, td)")).chunks(7).map(row => row.join("|")) == [
    "Parish Registers|4½ h|0 h|0 h|0 h|4½ h|In the shop",
    "Lichen Thesis|3¾ h|¾ h|0 h|0 h|4½ h|In the shop",
    "Harbour Logs|4½ h|0 h|0 h|0 h|4½ h|In the shop",
    "Family Bible|0 h|0 h|½ h|0 h|½ h|In the shop",
  ]
}

test "the ledger sorts by hours, and a late job in it leads to where it got stuck" {
  tab = open_tab("/")
  tab.click("Ledger")
  for _ in 0..2 { tab.click(css(".ledger th:nth-child(3) button")) }
  expect tab.texts(css(".ledger cite"))[..2] == ["County Atlas", "Wedding Album"]
  expect tab.texts(css(".ledger tbody tr:nth-child(2) > *")).join("|")
    == "Wedding Album|12¾ h|43 h|22½ h|113½ h|191¾ h|Left 39¾ h late"
  tab.click(css(".ledger cite", text: "County Atlas"))
  expect clock(tab) == "Monday 9 November 08:00"
}
