import test_tabs { BrowserTab, css, open_tab }
import ./browsing { choose_in_comparison, clock, open_at, rows_of, scrub }

with test_tabs

fn shop_lines(tab: BrowserTab) -> List<Text> { rows_of(tab, ".comparison .figures") }

fn verdict_on(tab: BrowserTab, title: Str) -> Text? {
  place = try tab.texts(css(".verdicts cite")).find(title)
  tab.texts(css(".verdicts .verdict"))[place]
}

test "there's a comparison, with its caution, just while a change is on" {
  tab = open_tab("/")
  expect tab.count(css(".comparison")) == 0
  tab.click("A second nipping press")
  expect tab.has_text(
    css(".comparison"),
    "one fortnight, so a small change can reshuffle the queue either way",
  )
  tab.click("As it happened")
  expect tab.count(css(".comparison")) == 0 and tab.count(css(".timeline")) == 1
  expect tab.texts(css("[role=tab]")) == ["Timeline", "Ledger", "Day book"]
}

test "a switch leaves a tab that was picked open, unless that tab has gone" {
  tab = open_tab("/")
  for label in ["Ledger", "A dehumidifier"] { tab.click(label) }
  expect tab.count(css(".ledger")) == 1
  for label in ["Comparison", "As it happened"] { tab.click(label) }
  expect tab.texts(css("[role=tab][aria-selected=true]")) == ["Timeline"]
}

test "emptying presses first helps some jobs and hurts another" {
  tab = open_at(13, 11)
  tab.click("Empty presses first")
  lines = shop_lines(tab)
  expect lines[..3]
    == ["Jobs out|7|9|2 more", "Jobs late|5|3|2 fewer", "Hours late in all|118 h|118½ h|½ h more"]
  expect lines.has("No press: dry book in it|35¾ h|2¼ h|33½ h less")
  expect lines.has("Avoidable in all|199¾ h|158½ h|41¼ h less")
  expect verdict_on(tab, "Wedding Album") == "68¾ h sooner"
  expect rows_of(tab, ".verdicts")[0] == "Parish Registers|Left on time|Left 65½ h late|68¾ h later"
  expect verdict_on(tab, "Choir Hymnals") == "At least 49 h sooner"
  expect verdict_on(tab, "Law Reports") == "Too soon to say"
}

test "each of the shop's columns is that fortnight's own account" {
  tab = open_at(each(2, 7, 13), 8)
  actual = tab.texts(css(".account dd"))
  tab.click("Tomas mends and letters")
  changed = tab.texts(css(".account dd"))
  expect tab.texts(css(".figures tbody tr > :nth-child(2)"))[3..] == actual
  expect tab.texts(css(".figures tbody tr > :nth-child(3)"))[3..] == changed
}

test "drying and usual drying can go opposite ways" {
  tab = open_at(12, 12)
  for label in ["A second nipping press", "A dehumidifier"] { tab.click(label) }
  lines = shop_lines(tab)
  expect lines[4..6] == ["Drying|224¾ h|189 h|35¾ h less", "Usual drying|175¾ h|189 h|13¼ h more"]
  expect lines.last() == "All jobs’ stays so far|1537 h|1509¼ h|27¾ h less"
}

test "a verdict says only what's known by the clock" {
  tab = open_tab("/")
  tab.click("Empty presses first")
  for (date, hours, minutes, expected) in [
    (5, 11, 0, "22 h sooner"),
    (4, 16, 0, "At least 3 h sooner"),
    (4, 13, 0, "Sooner"),
    (4, 12, 45, "Too soon to say"),
  ] {
    scrub(tab, date, hours, minutes: minutes)
    expect verdict_on(tab, "Lichen Thesis") == expected and verdict_on(tab, "Tide Poems") is none
    expect tab.texts(css(".verdict.gain")).has(expected) == (expected != "Too soon to say")
  }
}

// It left at 13:45 on Friday 6, and would have left at 10:30 on Monday 9.
test "a job that loses is marked from the moment that it should have left" {
  tab = open_tab("/")
  tab.click("Empty presses first")
  for (date, hours, minutes, expected) in [
    (6, 13, 30, "Too soon to say"),
    (6, 13, 45, "Later"),
    (9, 10, 15, "At least 68½ h later"),
    (9, 10, 30, "68¾ h later"),
  ] {
    scrub(tab, date, hours, minutes: minutes)
    expect verdict_on(tab, "Parish Registers") == expected
    expect tab.texts(css(".verdict.loss")).has(expected) == (expected != "Too soon to say")
  }
}

test "Tomas's change alone leaves the shop worse off" {
  tab = open_at(13, 17)
  tab.click("Tomas mends and letters")
  expect shop_lines(tab)[1..3]
    == ["Jobs late|5|5|unchanged", "Hours late in all|129¾ h|250¼ h|120½ h more"]
}

test "Tomas's change helps with presses emptied first, whichever was switched on first" {
  tab = open_at(13, 17)
  labels: List<Text> = ["Tomas mends and letters", "Empty presses first"]
  for label in each(labels, labels.reversed()) { tab.click(label) }
  changed = tab.texts(css(".figures tbody tr > :nth-child(3)"))
  expect changed[..3] == ["10", "2", "46½ h"]
  expect shop_lines(tab).has("Avoidable in all|211½ h|142½ h|69 h less")

  choose_in_comparison(tab, "Lichen Thesis")
  expect clock(tab) == "Friday 13 November 17:00"
    and tab.texts(css(".label h3")) == ["Lichen Thesis"]
  choose_in_comparison(tab, "County Atlas")
  expect clock(tab) == "Friday 6 November 14:15" and tab.is_focused(css("#job-sheet"))
}

test "a dehumidifier changes nothing until the damp comes, and then makes two jobs later" {
  tab = open_at(9, 10, minutes: 45)
  tab.click("A dehumidifier")
  expect shop_lines(tab).count(line => line.ends_with("|unchanged")) == 14
  expect tab.texts(css(".verdict")).sorted()
    == List<Text>.filled(3, "Same") + List<Text>.filled(7, "Too soon to say")
  tab.click("Go to the end")
  expect shop_lines(tab).has("Added by the damp|49 h|0 h|49 h less")
  expect verdict_on(tab, "County Atlas") == "16½ h later"
  expect verdict_on(tab, "Law Reports") == "At least 1½ h later"
}

test "the jobs sort by verdict, with the worst loss first" {
  tab = open_tab("/")
  tab.click("A dehumidifier")
  tab.click(css(".verdicts th:nth-child(4) button"))
  expect tab.texts(css(".verdicts cite"))[0] == "County Atlas"
}
