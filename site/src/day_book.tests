import test_tabs { css }
import ./archive { Archive }
import ./browsing { clock, open_at, open_log }
import ./calendar { november }
import ./craft { Step }
import ./drawn_logs { Moves, log_of }
import ./replay { Entry }
import ./samples { ticket }

with test_tabs, Archive = archive.Invented {}

test "the day book ends at the playhead, and each line leads to its moment" {
  tab = open_at(13, 12, minutes: 15)
  tab.click("Day book")
  expect tab.texts(css(".note"))[..6] == [
    "12:15 Choir Hymnals left 48¼ h late.",
    "12:15 Ruth began emptying the standing press of Law Reports.",
    "12:15 Tomas began casing in Kitchen Notebook.",
    "12:15 Tomas made the case for Field Sketchbooks.",
    "12:15 Ruth took Choir Hymnals out of the nipping press.",
    "12:00 Ruth began emptying the nipping press of Choir Hymnals.",
  ]

  tab.click(
    css(".note span", text: "Ivy glued the spine of Lichen Thesis, and loaded the lying press.")
  )
  expect clock(tab) == "Monday 2 November 11:45"
  expect tab.texts(css(".day-book h3")) == ["Monday 2 November"] and tab.count(css(".note")) == 11
}

test "the day book notes new jobs and the weather" {
  tab = open_at(11, 15)
  tab.click("Day book")
  lines = tab.texts(css(".note"))
  expect lines[0] == "15:00 The damp lifted."
  expect lines.has("14:00 Bee Journals came in, due Thu 19, 17:00.")
}

test "the day book has what happened at the weekend" {
  backing = Step { task: :back, handwork: 4, drying: 40 }
  tab = open_log([
    Entry { at: november(6, 15), event: :booked(ticket(1, [backing])) },
    Entry { at: november(6, 15), event: :began(1, :ruth, none) },
    Entry { at: november(6, 16), event: :finished(1) },
    Entry { at: november(8, 20), event: :air_turned(:damp) },
  ])
  tab.click("Day book")
  expect tab.texts(css(".day-book h3, .note"))[..4] == [
    "Sunday 8 November",
    "20:00 A damp spell set in. Paste takes twice as long.",
    "Saturday 7 November",
    "02:00 Atlas left on time.",
  ]
}

test "in any log, each event and each job that leaves has a line, under its own day" (
  moves: Moves,
) {
  set_time_limit(120s)
  log = log_of(moves)
  leavings = replay.at(log, calendar.end).shop.jobs.filter_map(each => each.left_at())
  var expected = List<Text>()
  for time in (log.map(entry => entry.at) + leavings).sorted().reversed() {
    if not expected.has(calendar.date_text(time)) { expected.push(calendar.date_text(time)) }
    expected.push(calendar.clock_text(time))
  }

  tab = open_log(log)
  tab.click("Day book")
  tab.click("Go to the end")
  expect tab.texts(css(".day-book h3, .note .muted")) == expected
}
