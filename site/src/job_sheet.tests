import test_tabs { css, open_tab }
import ./archive { Archive }
import ./browsing { choose_in_comparison, choose_late, clock, open_at, open_log, rows_of, scrub }
import ./calendar { november }
import ./changes { Change }
import ./replay { Entry }
import ./samples { casing_in, sewing, ticket }

with test_tabs, Archive = archive.Invented {}

test "the late jobs are listed with the most overdue first" {
  tab = open_tab("/")
  expect tab.texts(css(".late-job cite"))
    == ["Choir Hymnals", "Wedding Album", "County Atlas", "Law Reports", "Kitchen Notebook"]
  expect tab.texts(css(".late-job .late"))
    == ["47 h overdue", "Left 39¾ h late", "Left 28¼ h late", "2 h overdue", "1 h overdue"]
  expect tab.texts(css(".late-job small"))[1]
    == "12¾ h handwork · 43 h drying · 136 h delay (22½ h avoidable)"
}

test "a job isn't listed until its time has passed" {
  tab = open_at(10, 12)
  expect tab.is_visible("No job is late yet.")
  scrub(tab, 10, 12, minutes: 15)
  expect tab.texts(css(".late-job cite")) == ["County Atlas"]
}

test "choosing a late job goes to when it got stuck, with its hours up to then" {
  tab = open_tab("/")
  choose_late(tab, "Wedding Album")
  expect clock(tab) == "Thursday 5 November 08:00"
  expect tab.is_focused(css("#job-sheet"))
  expect tab.texts(css(".obstacle strong, .obstacle li")) == [
    "Stuck from Thu 5, 08:00, waiting for gluing",
    "Choir Hymnals was still in the lying press, though dry since Wed 4, 18:15.",
  ]
  expect tab.texts(css(".head dd, .total dd")) == ["4 h", "0 h", "19 h", "23 h"]
  expect tab.texts(css(".hold-up .lost")) == ["1¾ h", "2¼ h", "begins"]
  expect tab.texts(css(".label strong, .dates"))
    == ["In the shop", "In Wed 4, 09:00 · Due Tue 10, 17:00"]
}

// It was in from 09:00 on the 4th to 08:45 on the 12th. Its pastes usually take 2, 4, 1 and 18
// hours, and the damp doubled the last. The shop was shut for 138 hours, and it was drying for 24½
// of them.
test "a late job's hours add up to its whole stay" {
  tab = open_tab("/")
  choose_late(tab, "Wedding Album")
  tab.click("When you chose it")
  expect clock(tab) == "Friday 13 November 11:00"
  expect tab.texts(css(".head dd, .total dd")) == ["12¾ h", "43 h", "136 h", "191¾ h"]
  expect tab.texts(css(".part dd")) == ["25 h", "18 h", "8¼ h", "2¼ h", "12 h", "113½ h"]
  expect tab.texts(css(".brace dd")) == ["22½ h"]
  expect tab.texts(css(".obstacle strong")) == ["Got stuck Thu 5, 08:00, waiting for gluing"]
}

test "README.md's example works as it's shown" {
  tab = open_tab("/")
  expect clock(tab) == "Friday 13 November 11:00" and tab.count(css(".late-job")) == 5
  expect tab.has_text(css(".late-job", showing: "Wedding Album"), "Left 39¾ h late")
  choose_late(tab, "Wedding Album")
  expect clock(tab) == "Thursday 5 November 08:00"
  expect tab.has_text(css(".obstacle"), "waiting for gluing")
  expect tab.is_visible(
    "Choir Hymnals was still in the lying press, though dry since Wed 4, 18:15."
  )
  tab.click("When you chose it")
  expect tab.texts(css(".account :is(.head, .is-dry_book, .brace, .is-shut, .total) dd"))
    == ["12¾ h", "43 h", "136 h", "8¼ h", "22½ h", "113½ h", "191¾ h"]
  tab.click("Back to the late jobs")
  expect tab.count(css(".late-job")) == 5
}

test "wet books and busy binders are named too" {
  tab = open_tab("/")
  choose_late(tab, "Choir Hymnals")
  expect clock(tab) == "Monday 9 November 15:45"
  expect tab.texts(css(".obstacle li")) == [
    "Wedding Album was drying in the nipping press, in damp air.",
    "County Atlas was going into the standing press.",
  ]

  tab.click("Back to the late jobs")
  choose_late(tab, "Law Reports")
  expect clock(tab) == "Monday 9 November 15:00"
  expect tab.texts(css(".obstacle li")) == [
    "Ruth was mending Kitchen Notebook.",
    "Tomas was putting leather on County Atlas.",
    "Ivy was sewing Tide Poems.",
  ]
}

test "each hold-up on the sheet leads to its own moment, and names what was in the way then" {
  tab = open_tab("/")
  choose_late(tab, "Wedding Album")
  tab.click("When you chose it")
  tab.click(css(".hold-up .when", text: "Wed 11, 13:00"))
  expect clock(tab) == "Wednesday 11 November 13:00"
  expect tab.texts(css(".obstacle li")) == [
    "Choir Hymnals was still in the lying press, though dry since Wed 4, 18:15.",
    "Ruth was sewing Council Minutes.",
  ]
  tab.click("Close the sheet")
  expect clock(tab) == "Wednesday 11 November 13:00" and tab.is_visible("Late jobs")
}

test "an open sheet shows nothing of a job before it came in" {
  tab = open_tab("/")
  choose_late(tab, "Wedding Album")
  scrub(tab, 4, 8, minutes: 45)
  expect tab.is_visible("This job hasn’t come in yet.")
    and not tab.screen().contains("Wedding Album")
  scrub(tab, 4, 9)
  expect tab.texts(css(".label h3")) == ["Wedding Album"]
}

test "the bar is to scale" {
  tab = open_tab("/")
  choose_late(tab, "Wedding Album")
  whole = tab.bounding_box(css(".split-bar")).width
  for (heading, hours) in [
    ("handwork", 4.0), ("full_press", 2.25), ("no_binder", 1.75), ("shut", 15.0),
  ] {
    expect (tab.bounding_box(css(".split-bar .is-{heading}")).width - whole * hours / 23.0).abs()
      < 0.5
  }
}

test "the sheet of a job that has left stops at when it left" {
  tab = open_tab("/")
  choose_late(tab, "County Atlas")
  tab.click("When you chose it")
  expect tab.texts(css(".dates")) == ["In Wed 4, 10:00 · Due Tue 10, 12:00 · Out Wed 11, 16:15"]
  expect tab.is_visible("Its hours up to Wed 11, 16:15") and tab.is_visible("Whole stay")
}

test "a job is no longer called stuck once it moves" {
  tab = open_tab("/")
  choose_late(tab, "Wedding Album")
  scrub(tab, 5, 16)
  expect tab.count(css(".obstacle")) == 1
  scrub(tab, 5, 16, minutes: 15)
  expect tab.count(css(".obstacle")) == 0
  expect tab.texts(css(".hold-up .lost")) == ["1¾ h", "2¼ h", "8¼ h"]
}

// Ivy is free too, but doesn't case in.
test "a binder who could have begun, and didn't, is named" {
  tab = open_log([
    Entry { at: november(2, 8), event: :booked(ticket(1, [casing_in(4)], due: november(3, 8))) },
    Entry { at: november(2, 8), event: :booked(ticket(2, [sewing])) },
    Entry { at: november(2, 8), event: :began(2, :ruth, none) },
  ])
  choose_late(tab, "Atlas")
  expect tab.texts(css(".obstacle li"))
    == ["Ruth was sewing Bible.", "Tomas was free, but hadn’t begun."]
}

// Its case was dry at 14:15 on Tuesday, and both presses were full until the moment jumped to.
test "a jump into the middle of a wait says when the wait began" {
  tab = open_tab("/")
  choose_late(tab, "Kitchen Notebook")
  expect tab.texts(css(".obstacle strong, .obstacle .since")) == [
    "Stuck from Wed 11, 13:00, waiting for casing in",
    "It had already been waiting since Tue 10, 14:15.",
  ]
  tab.click("When you chose it")
  expect tab.count(css(".since", text: "It had already been waiting since Tue 10, 14:15.")) == 2
}

test "with all four changes, a sheet has each line's difference, and its verdict" {
  tab = open_tab("/")
  choose_late(tab, "Wedding Album")
  tab.click("Go to the end")
  expect tab.count(css(".beside")) == 0
  for change in Change.all { tab.click(change.label) }
  expect rows_of(tab, ".beside") == [
    "Handwork|12¾ h|12¾ h|unchanged",
    "Drying|43 h|25 h|18 h less",
    "Usual drying|25 h|25 h|unchanged",
    "Added by the damp|18 h|0 h|18 h less",
    "Delay|136 h|86¾ h|49¼ h less",
    "No press: dry book in it|8¼ h|0 h|8¼ h less",
    "No press: in proper use|2¼ h|0 h|2¼ h less",
    "Waiting for a binder|12 h|12¼ h|¼ h more",
    "Avoidable in all|22½ h|12¼ h|10¼ h less",
    "Shop shut|113½ h|74½ h|39 h less",
    "Whole stay|191¾ h|124½ h|67¼ h less",
  ]
  expect tab.texts(css(".beside .verdict")) == ["67¼ h sooner"]

  // It would have left at 13:30, and its real stay is counted only to the clock.
  scrub(tab, 9, 15, minutes: 30)
  expect rows_of(tab, ".beside").last() == "Stay so far|126½ h|124½ h|2 h less"
  expect tab.texts(css(".beside .verdict")) == ["At least 2 h sooner"]
}

test "a job that has left only the changed shop has its whole stay there, and its stay so far beside" {
  tab = open_at(5, 9)
  tab.click("Empty presses first")
  choose_in_comparison(tab, "Lichen Thesis")
  expect tab.texts(css(":is(.brace, .total) > *")) == ["avoidable", "2¼ h", "Whole stay", "53 h"]
  beside = rows_of(tab, ".beside")
  expect beside.has("Avoidable in all|9¼ h|2¼ h|7 h less")
  expect beside.last() == "Stay so far|73 h|53 h|20 h less"
  expect tab.texts(css(".beside .verdict")) == ["At least 20 h sooner"]
}
