import test_tabs { css, open_tab, wait }
import ./browsing {
  choose_in_comparison, choose_in_timeline, choose_late, clock, everything_shown, open_at, scrub,
}

with test_tabs

const labels: List<Text> = [
  "Empty presses first",
  "A second nipping press",
  "Tomas mends and letters",
  "A dehumidifier",
]

test "the page opens as it happened, and says so when it isn't" {
  tab = open_tab("/")
  expect labels.all(label => not tab.is_checked(label)) and tab.count(css(".notice p")) == 0
  tab.click("A dehumidifier")
  tab.click("Empty presses first")
  expect labels.map(label => tab.is_checked(label)) == [true, false, false, true]
  expect tab.texts(css(".notice p"))
    == ["This isn’t what happened. Empty presses first · A dehumidifier"]
  tab.click("A dehumidifier")
  expect tab.texts(css(".notice span")) == ["Empty presses first"]
}

test "the keyboard turns each change on and all off, and the shortcuts work from a switch" {
  tab = open_tab("/")
  tab.focus("How it’s counted")
  for label in labels {
    tab.press("tab")
    tab.press("space")
    expect tab.is_checked(label) and tab.is_focused(label)
  }

  tab.press("right")
  expect clock(tab) == "Friday 13 November 11:15"
  tab.press("tab")
  tab.press("enter")
  expect labels.all(label => not tab.is_checked(label)) and tab.is_focused("As it happened")
}

test "switching neither moves the clock nor starts or stops play" {
  tab = open_at(4, 12)
  for label in ["Tomas mends and letters", "As it happened"] {
    tab.click(label)
    wait(1s)
    expect clock(tab) == "Wednesday 4 November 12:00" and tab.is_visible("Play")
  }

  tab.click("Play")
  for label in ["Tomas mends and letters", "As it happened"] {
    before = clock(tab)
    tab.click(label)
    expect clock(tab) == before
    wait(750ms)
    expect clock(tab) != before and tab.is_visible("Pause")
  }
}

test "the second nipping press has a card and a lane only while it's on" {
  tab = open_tab("/")
  tab.click("A second nipping press")
  expect tab.texts(css(".press h3"))
    == ["Lying press", "Nipping press", "Second nipping press", "Standing press"]
  tab.click("Timeline")
  expect tab.texts(css(".lane-second_nipping")) == ["Second nipping press"]
  for label in labels { tab.click(label) }
  expect tab.count(css(".press")) == 3 and tab.count(css(".lane-second_nipping")) == 0
}

test "the second nipping press dries a book, and is blamed, like any press" {
  tab = open_at(10, 8)
  tab.click("A second nipping press")
  expect tab.texts(css(".second_nipping p"))[..2] == ["Choir Hymnals", "Tomas is casing in"]
  scrub(tab, 10, 7, minutes: 45)
  expect tab.texts(css(".second_nipping p")) == ["Empty"]
  scrub(tab, 11, 14, minutes: 45)
  expect tab.texts(css(".second_nipping strong")) == ["7¾ h of drying left"]
  scrub(tab, 11, 15)
  expect tab.texts(css(".second_nipping strong")) == ["3¾ h of drying left"]

  choose_in_comparison(tab, "Kitchen Notebook")
  tab.click(css(".hold-up .when", text: "Tue 10, 16:45"))
  expect tab.texts(css(".obstacle .keyed, .obstacle li")) == [
    "No press: in proper use",
    "Wedding Album was drying in the nipping press, in damp air.",
    "Choir Hymnals was drying in the second nipping press, in damp air.",
    "County Atlas was drying in the standing press, in damp air.",
  ]
}

test "once Tomas mends, he's named in a wait for mending" {
  tab = open_at(2, 12)
  choose_in_timeline(tab, "Family Bible")
  expect tab.texts(css(".obstacle li")) == ["Ruth was sewing Parish Registers."]
  tab.click("Tomas mends and letters")
  expect tab.texts(css(".obstacle li"))
    == ["Ruth was sewing Parish Registers.", "Tomas was sewing Harbour Logs."]
  tab.click("Go to the end")
  expect tab.texts(css(".hold-up > span"))[..3] == ["Mon 2, 12:00", "Waiting for a binder", "1¾ h"]
  tab.click("As it happened")
  expect tab.texts(css(".hold-up > span"))[..3] == ["Mon 2, 12:00", "Waiting for a binder", "4¾ h"]
}

test "a late job jumps to where it got stuck in the changed shop" {
  tab = open_at(13, 17)
  tab.click("Tomas mends and letters")
  tab.click("Empty presses first")
  choose_late(tab, "County Atlas")
  expect clock(tab) == "Friday 6 November 14:15"
  expect tab.texts(css(".obstacle li")) == ["Family Bible was going into the standing press."]
}

test "with a dehumidifier, neither the scrubber nor the day book has a damp spell" {
  tab = open_at(13, 17)
  tab.click("Day book")
  expect tab.count(css(".damp-spell")) == 1 and tab.has_text(css(".day-book"), "damp")
  tab.click("A dehumidifier")
  expect tab.count(css(".damp-spell")) == 0 and not tab.has_text(css(".day-book"), "damp")
}

test "the page is the same whenever, and in whatever order, the changes were switched" {
  set_time_limit(120s)
  direct = open_at(13, 17)
  direct.click("Tomas mends and letters")
  direct.click("Empty presses first")

  roundabout = open_at(3, 10)
  roundabout.click("Play")
  for label in labels + ["A second nipping press", "A dehumidifier"] {
    roundabout.click(label)
    wait(500ms)
  }

  roundabout.click("Go to the end")
  expect everything_shown(roundabout) == everything_shown(direct)
  roundabout.click("As it happened")
  expect everything_shown(roundabout) == everything_shown(open_at(13, 17))
}

test "the help explains each change" {
  tab = open_tab("/")
  tab.click("How it’s counted")
  expect labels.all(label => tab.has_text(css(".help"), label))
}
