import test_tabs { css, open_tab }
import ./browsing { clock, lane_of, open_at }

with test_tabs

test "each lane has what its job, press or binder has done so far" {
  tab = open_at(2, 15)
  tips = [
    "{lane_of("Lichen Thesis")} .is-usual_drying",
    "{lane_of("Harbour Logs")} .is-no_binder",
    ".lane-lying .is-dry_book",
    ".lane-tomas .bar:nth-child(2)",
  ].map(bar => tab.attribute(css(bar), "data-tip") else "")
  expect tips == [
    "Usual drying · 2 h from Mon 2, 11:45",
    "Waiting for a binder · 1 h from Mon 2, 14:00",
    "Lichen Thesis dry, but not taken out · ¼ h from Mon 2, 13:45",
    "Tomas emptying the lying press of Lichen Thesis · ¼ h from Mon 2, 13:45",
  ]
  expect tab.count(css(".jobs .lane")) == 5 and tab.count(css(".lane-nipping .bar")) == 0
}

test "bars and due marks line up with the days, and a click goes to its moment" {
  tab = open_tab("/")
  tuesday = tab.bounding_box(css(".timeline .day:nth-child(7)"))

  // The hymnals waited for a press all that day, and the album was due at the end of it.
  stuck = css("{lane_of("Choir Hymnals")} .is-full_press[data-tip$='Tue 10, 08:00']")
  bar = tab.bounding_box(stuck)
  due = tab.bounding_box(css("{lane_of("Wedding Album")} .due"))
  expect (bar.x - tuesday.x).abs() < 0.5 and (bar.width - tuesday.width).abs() < 0.5
  expect (due.x + due.width / 2.0 - tuesday.x - tuesday.width).abs() < 0.5

  tab.click(stuck)
  expect clock(tab) == "Tuesday 10 November 12:30"
}

test "the timeline's thread is at the playhead" {
  tab = open_at(10, 8)
  thread = tab.bounding_box(css(".timeline .now"))
  tuesday = tab.bounding_box(css(".timeline .day:nth-child(7)"))
  expect (thread.x + thread.width / 2.0 - tuesday.x).abs() < 0.5
}

test "a job that left on time isn't marked late once its date has passed" {
  expect open_at(11, 9).texts(css(".name:has(.late) cite")) == ["Wedding Album", "County Atlas"]
}

test "a press's lane follows a book from going in to coming out" {
  tab = open_tab("/")
  bars = ".lane-standing [data-tip^='County Atlas']"
  expect tab.count(css(bars)) == 4
  for (fill, tip) in [
    ("handwork", "going in · 3 h from Mon 9, 14:00"),
    ("usual_drying", "drying · 22 h from Mon 9, 17:00"),
    ("damp", "still drying, in the time added by the damp · 22 h from Tue 10, 15:00"),
    ("dry_book", "dry, but not taken out · ¼ h from Wed 11, 13:00"),
  ] {
    expect tab.attribute(css("{bars}.is-{fill}"), "data-tip") == "County Atlas {tip}"
  }
}

// That never happened, but it does in a changed shop.
test "a book that's left half in a press overnight isn't said to be going in" {
  tab = open_tab("/")
  tab.click("Tomas mends and letters")
  tab.click("Timeline")
  expect tab.attribute(css(".lane-standing .is-shut[data-tip^='Family']"), "data-tip")
    == "Family Bible half in, and left until opening · 15 h from Mon 9, 17:00"
}
