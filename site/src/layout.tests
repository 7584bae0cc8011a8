// Whatever the window's size, nothing is hidden or out of the keyboard's reach.
import test_tabs { BrowserTab, becomes_true, css, open_tab, wait }
import ./browsing { choose_late, lane_of, open_at, open_phone, switch_on }
import ./changes { Change }
import ./samples { all_but_the_air }

with test_tabs

fn bottom_of(tab: BrowserTab, target: Str) -> F64 {
  drawn = tab.bounding_box(target)
  drawn.y + drawn.height
}

fn is_below_the_bar(tab: BrowserTab, target: Str) -> Bool {
  tab.bounding_box(target).y >= bottom_of(tab, css(".transport"))
}

test "a job's sheet keeps its way back in sight at the foot of the page" {
  tab = open_tab("/")
  choose_late(tab, "County Atlas")
  tab.scroll_by(css(".presses"), 0.0, 5000.0)
  wait(1s)
  expect is_below_the_bar(tab, "Back to the late jobs")
}

test "tabbing back up to the records' tabs brings them into sight" {
  tab = open_tab("/")
  tab.resize(700, 500)
  tab.focus(css("{lane_of("Visitors’ Book")} button"))
  for _ in 0..15 { tab.press("shift+tab") }
  expect tab.is_focused("Timeline")
  expect is_below_the_bar(tab, "Timeline")
}

test "every control is clear of the bar when it's tabbed back to" {
  set_time_limit(120s)
  (width, record) = each(
    (1280, "Timeline"),
    (700, "Ledger"),
    (320, "Timeline"),
    (1280, "Comparison"),
    (320, "Comparison"),
  )
  tab = open_tab("/")
  tab.resize(width, 560)
  if each(false, true) { choose_late(tab, "Wedding Album") }
  if record == "Comparison" { switch_on(tab, all_but_the_air) }
  tab.click(record)
  tab.scroll_by(css(".clock"), 0.0, 5000.0)
  tab.focus(css(".jobs .lane:last-child button, .panel tbody tr:last-child button"))
  expect tab.count(css("main :focus")) == 1
  while tab.count(css("main :focus")) == 1 {
    // A panel may be taller than the window, so only controls have to show in full.
    control = css("button:focus, input:focus")
    if tab.count(control) == 1 { expect is_below_the_bar(tab, control) }
    tab.press("shift+tab")
  }
}

// No job is late yet, so the margin has no button to tab to.
test "in a short window, the keyboard can scroll to the shop's total" {
  tab = open_at(10, 11)
  tab.resize(1100, 480)
  expect bottom_of(tab, css(".total")) > bottom_of(tab, css(".margin"))
  tab.press_in("Speed", "tab")
  expect tab.is_focused(css(".margin"))
  tab.press("end")
  expect becomes_true(5s, () => bottom_of(tab, css(".total")) <= bottom_of(tab, css(".margin")))
}

test "Tab stops in the margin and in the records, whatever they hold" {
  tab = open_at(each(2, 10, 13), 11)
  tab.click(each("Timeline", "Ledger", "Day book"))
  tab.focus("Speed")
  var reached = Set<Text>()
  for _ in 0..9 {
    tab.press("tab")
    for pane in [".margin", ".panel"] {
      if tab.count(css("{pane}:focus, {pane} :focus")) == 1 { _ = reached.add(pane) }
    }
  }

  expect reached.size == 2
}

test "the page fits a phone" {
  set_time_limit(120s)
  tab = open_tab("/")
  tab.resize(360, 740)
  for record in ["Ledger", "Day book", "Timeline"] {
    tab.click(record)
    expect not tab.overflows_horizontally(css("html"))
  }

  choose_late(tab, "Kitchen Notebook")
  expect not tab.overflows_horizontally(css("html"))
}

test "on a small phone, Play doesn't cover the state of the air" {
  tab = open_at(11, 13)
  tab.resize(320, 640)
  expect not tab.bounding_box("Play").overlaps(tab.bounding_box(css(".conditions")))
}

test "no part of the bar covers another, at any width" {
  set_time_limit(120s)
  tab = open_at(11, 13)
  if each(false, true) { switch_on(tab, all_but_the_air) }
  for width in 320..=1280 by 32 {
    tab.resize(width, 640)
    parts = tab.bounding_boxes(css(".clock, .scrubber, .controls > *, .notice p"))
    for i, one in parts { expect not parts[..i].any(other => other.overlaps(one)) }
    expect not tab.overflows_horizontally(css("html"))
  }
}

test "the notice stays in sight at the foot of the page" {
  tab = open_tab("/")
  tab.resize(each(320, 1280), 640)
  switch_on(tab, all_but_the_air)
  tab.scroll_by(css(".clock"), 0.0, 9000.0)
  wait(1s)
  expect bottom_of(tab, css(".switches")) < 0.0
  expect 0.0 < bottom_of(tab, css(".notice strong")) <= bottom_of(tab, css(".transport"))
  expect not tab.overflows_horizontally(css(".notice p"))
}

test "on a small phone, a tap turns each change on, and no column or tab is cut off" {
  set_time_limit(120s)
  tab = open_phone(320, 640)
  choose_late(tab, "Choir Hymnals")
  tab.click("When you chose it")
  for change in Change.all {
    tab.tap(change.label)
    expect tab.is_checked(change.label)
    for part in [
      "html",
      "[role=tablist]",
      ".comparison .figures",
      ".verdicts",
      ".beside .figures",
    ] {
      expect not tab.overflows_horizontally(css(part))
    }
  }
}

test "on a small phone, a tap turns shares on and off, and the account's foot keeps to one line" {
  tab = open_phone(320, 640)
  tab.press_in("Moment", "right")
  height = tab.bounding_box(css(".total")).height
  for foot in ["100% of 1699¾ h", "1699¾ h"] {
    tab.tap("Shares of the stay")
    expect tab.texts(css(".total dd")) == [foot]
    expect tab.bounding_box(css(".total")).height == height
    expect not tab.overflows_horizontally(css("html"))
  }
}
