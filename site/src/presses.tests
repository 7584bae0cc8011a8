import test_tabs { css }
import ./archive { Archive }
import ./browsing { choose_in_timeline, open_at, open_log, scrub, scrub_to }
import ./calendar { november }
import ./craft { Binder }
import ./drawn_logs { Moves, log_of }
import ./replay { Entry }
import ./samples { gluing, ticket, turning_air }

with test_tabs, Archive = archive.Invented {}

test "the presses are empty when the fortnight begins" {
  expect open_at(2, 8).texts(css(".press p")) == ["Empty", "Empty", "Empty"]
}

test "a press that's being loaded names its binder, and only the job that wants that press" {
  tab = open_at(4, 15)
  expect tab.texts(css(".lying p"))
    == ["Choir Hymnals", "Ivy is gluing", "Then 2 h to dry in fair air", "Holding up Wedding Album"]
  expect tab.texts(css(".nipping p"))
    == ["Harbour Logs", "Tomas is casing in", "Then 18 h to dry in fair air"]
  expect tab.count(css(".standing .holds-empty")) == 1
}

// The album went in at 12:30 on Monday, and its 18 hours take 36 in the damp. It has had 24.
test "a press shows the drying that remains in the air as it is" {
  tab = open_at(10, 12, minutes: 30)
  expect tab.texts(css(".nipping p")) == [
    "Wedding Album",
    "12 h of drying left",
    "Dry Wed 11, 00:30 if the air stays damp",
    "Holding up Choir Hymnals",
  ]
  expect tab.attribute(css(".nipping .gauge"), "aria-valuenow") == "66"
  expect tab.count(css(".nipping .holds-drying")) == 1
}

// The hymnals went in at 11:15 on Thursday, so they were dry at 05:15.
test "a dry book is shown holding its press until it's out" {
  expect open_at(13, 11).texts(css(".nipping.dry p"))
    == ["Choir Hymnals", "Dry for 5¾ h", "Nobody has taken it out", "Holding up Kitchen Notebook"]
  expect open_at(13, 12).texts(css(".nipping.dry p"))[2] == "Ruth is taking it out"
  expect open_at(13, 5, minutes: 15).texts(css(".nipping.dry strong")) == ["Just dry"]
}

test "the gauge is filled as far as the book has dried" {
  tab = open_at(10, 12, minutes: 30)
  whole = tab.bounding_box(css(".nipping .gauge")).width
  expect (tab.bounding_box(css(".nipping .gauge div")).width - whole * 0.66).abs() < 0.5
}

// Atlas has 3 hours to go when the damp comes, which would take 6. The damp's 1¼ hours do the work
// of ⅝, which leaves 2⅜, and a book is found dry at the end of a quarter.
test "a press's forecast changes as the air turns, and not before, and its gauge doesn't jump" {
  tab = open_log(turning_air())
  for (hours, minutes, left, forecast, percent) in [
    (9, 0, "4 h", "13:00 if the air stays fair", "0"),
    (9, 45, "3¼ h", "13:00 if the air stays fair", "18"),
    (10, 0, "6 h", "16:00 if the air stays damp", "25"),
    (11, 0, "5 h", "16:00 if the air stays damp", "37"),
    (11, 15, "2½ h", "13:45 if the air stays fair", "40"),
    (13, 30, "¼ h", "13:45 if the air stays fair", "96"),
  ] {
    scrub(tab, 2, hours, minutes: minutes)
    expect tab.texts(css(".nipping p"))
      == ["Atlas", "{left} of drying left", "Dry Mon 2, {forecast}"]
    expect tab.attribute(css(".nipping .gauge"), "aria-valuenow") == percent
  }

  scrub(tab, 2, 13, minutes: 45)
  expect tab.texts(css(".nipping strong")) == ["Just dry"]
  choose_in_timeline(tab, "Atlas")
  expect tab.texts(css(".part.is-usual_drying dd, .part.is-damp dd")) == ["4 h", "¾ h"]
}

test "a press that's being loaded gives its time in fair air, before, during and after the damp" {
  tab = open_log(turning_air())
  for time in november(2, 8)..november(2, 12) {
    scrub_to(tab, time)
    expect tab.texts(css(".lying p"))
      == ["Cookbook", "Ivy is gluing", "Then 2 h to dry in fair air"]
  }
}

test "nobody is at work on a press once they've gone home" {
  tab = open_log([
    Entry { at: november(2, 16), event: :booked(ticket(1, [gluing(8)])) },
    Entry { at: november(2, 16, minutes: 30), event: :began(1, :ivy, :lying) },
  ])
  scrub(tab, 2, 23)
  expect tab.texts(css(".lying strong")) == ["Left until opening"]
  scrub(tab, 3, 8)
  expect tab.texts(css(".lying strong")) == ["Ivy is gluing"]
}

test "a book that's half in overnight holds up nobody until opening" {
  tab = open_at(9, 22)
  tab.click("Tomas mends and letters")
  card = css(".standing p")
  then = "Then 22 h to dry in fair air"
  expect tab.texts(card) == ["Family Bible", "Left until opening", then]
  scrub(tab, 10, 8)
  expect tab.texts(card) == ["Family Bible", "Tomas is covering", then, "Holding up County Atlas"]
  scrub(tab, 10, 8, minutes: 45)
  expect tab.texts(card)[1..3] == ["44 h of drying left", "Dry Thu 12, 04:45 if the air stays damp"]
}

test "in any log, a press names a binder just when their bench has its book" (moves: Moves) {
  set_time_limit(120s)
  tab = open_log(log_of(moves))
  for hours in [7, 8] {
    scrub(tab, 13, hours)
    benches = tab.texts(css(".benches dd"))
    cards = tab.texts(css(".press"))
    for i, title in tab.texts(css(".contents")) {
      for binder in Binder.all {
        expect cards[i].contains(binder.label) == benches[Int(binder)].ends_with(title)
      }
    }
  }
}
