import test_tabs { css }
import ./archive { Archive }
import ./browsing { open_at, open_log, scrub }
import ./samples { turning_air }

with test_tabs, Archive = archive.Invented {}

test "everyone is busy, and three jobs are stuck all the same" {
  tab = open_at(13, 11)
  expect tab.texts(css(".benches dd")) == [
    "making the case for Council Minutes",
    "making the case for Field Sketchbooks",
    "sewing Bee Journals",
    "empty",
  ]
  expect tab.texts(css(".stuck li > span")) == [
    "Choir Hymnals waits to come out",
    "Law Reports waits to come out",
    "Kitchen Notebook waits for casing in",
  ]
  expect tab.texts(css(".stuck small"))
    == ["Waiting for a binder", "Waiting for a binder", "No press: dry book in it"]
}

// The notebook's case was made by 12:15, and its hour takes two in the damp.
test "the rack shows the drying that needs no press" {
  expect open_at(10, 13).texts(css(".rack")) == ["Kitchen Notebook, 1¼ h left"]
}

// Bible has 2 hours to go when the damp comes, and 1⅜ when it lifts.
test "the rack's drying changes as the air turns, and not before" {
  tab = open_log(turning_air())
  for (hours, minutes, rack) in [
    (9, 0, "Bible, 3 h left"),
    (9, 45, "Bible, 2¼ h left"),
    (10, 0, "Bible, 4 h left"),
    (11, 0, "Bible, 3 h left"),
    (11, 15, "Bible, 1½ h left"),
    (12, 30, "Bible, ¼ h left"),
    (12, 45, "empty"),
  ] {
    scrub(tab, 2, hours, minutes: minutes)
    expect tab.texts(css(".rack")) == [rack]
  }
}

test "nothing is stuck at night, or when every job is in hand or drying" {
  night = open_at(12, 22)
  expect night.texts(css(".benches dd"))[..3] == ["gone home", "gone home", "gone home"]
  expect night.count(css(".stuck li")) == 0 and night.has_text(css(".stuck"), "The shop is shut.")
  morning = open_at(2, 11, minutes: 45)
  expect morning.texts(css(".benches dd"))[2] == "free"
  expect morning.is_visible("Nothing. Every job is in hand or drying.")
}

// Only Ruth mends.
test "a wait's heading doesn't deny that Ivy is free" {
  tab = open_at(2, 12)
  expect tab.texts(css(".benches dd"))[2] == "free"
  expect tab.texts(css(".stuck li > *"))
    == ["Family Bible waits for mending", "Waiting for a binder"]
}
