// Nothing from later leaks into the page. A leak looks the same played forward as scrubbed back, so
// these tests compare the page with one whose log stops at the moment on the clock.
import test_tabs { BrowserTab, css, open_tab }
import ./archive { Archive }
import ./browsing {
  all_lanes, choose_in_comparison, choose_in_ledger, choose_in_timeline, choose_late,
  everything_shown, last_bar, open_at, open_log, scrub, scrub_to, switch_on,
}
import ./calendar { Time, november }
import ./changes { Change, Changes, as_it_happened }
import ./craft { Press }
import ./invention/fortnight
import ./replay
import ./samples { all_but_the_air, combinations }
import ./scale

with test_tabs, Archive = archive.Invented {}

const whole_log = fortnight.entries()

// The last quarter before each event, which is when a view is likeliest to give it away.
const eves = List
  .filled_by(calendar.end - calendar.start, i => calendar.start + i)
  .filter(time => whole_log.any(entry => entry.at == time + 1))

fn open_with_no_future(time: Time, wanted: Changes = as_it_happened) -> BrowserTab {
  tab = open_log(whole_log.filter(entry => entry.at <= time))
  scrub_to(tab, time)
  var so_far = Changes {}
  for change in Change.all.filter(each => wanted.is_on(each)) {
    so_far.is_on(change) = true
    Archive.entries.answer_next(fortnight.entries(so_far).filter(entry => entry.at <= time))
    tab.click(change.label)
  }

  tab
}

fn open_record(tab: BrowserTab, name: Str) { tab.click(css("[role=tab]", text: name)) }

// What the page says outside its text: its colours, its gauges, and the tip of each lane's last
// bar.
fn marks(tab: BrowserTab) -> List<Text> {
  kinds = [".late", ".damp", ".damp-spell", ".dry", ".closed", ".bar", ".due", ".skyline"]
  kinds.map(kind => "{kind} {tab.count(css(kind))}")
    + all_lanes().filter_map(lane => mark(tab, last_bar(lane), "data-tip"))
    + Press.all.filter_map(press => mark(tab, ".{press.name} .gauge", "aria-valuenow"))
}

fn mark(tab: BrowserTab, selector: Str, attribute: Str) -> Text? {
  if tab.count(css(selector)) == 0 { none } else { tab.attribute(css(selector), attribute) }
}

// The size of all that's drawn to scale. This takes Chromium, which is too slow for every moment.
fn sizes(tab: BrowserTab) -> List<(F64, F64, F64)> {
  tab.bounding_boxes(css(".stretch, .gauge div, .split-bar span"))
    .map(drawn => (drawn.x, drawn.width, drawn.height))
}

test "no job is named, and no damp is mentioned, before it comes" {
  tab = open_at(9, 8, minutes: 45)
  before = everything_shown(tab).join(" ")
  scrub(tab, 9, 11)
  after = everything_shown(tab).join(" ")
  for news in ["Kitchen Notebook", "damp spell", "Damp air"] {
    expect not before.contains(news) and after.contains(news)
  }
}

test "a page whose log stops early really hasn't got the rest" {
  tab = open_with_no_future(november(2, 12))
  tab.click("Go to the end")
  expect tab.count(css(".jobs .lane")) == 4 and tab.count(css(".damp-spell")) == 0
}

test "just before each event, the page shows what it would if the log stopped there" {
  set_time_limit(480s)
  date = each(2, 3, 4, 5, 6, 9, 10, 11, 12, 13)
  whole = open_tab("/")
  whole.click("Go to the end")
  for time in eves.filter(eve => calendar.date(eve) == date).reversed() {
    scrub_to(whole, time)
    cut = open_with_no_future(time)
    expect whole.screen() == cut.screen()
    expect marks(whole) == marks(cut)
    for name in ["Ledger", "Day book"] {
      for tab in [whole, cut] { open_record(tab, name) }
      expect whole.texts(css(".panel")) == cut.texts(css(".panel"))
    }

    open_record(whole, "Timeline")
    cut.close()
  }
}

// At 11:00 on Friday 13, Law Reports is overdue and has yet to leave, at 15:30.
test "each job's sheet, and where it jumps to, are what they would be if the log stopped there" {
  set_time_limit(120s)
  time = november(each(2..=13), 11)
  whole = open_tab("/")
  scrub_to(whole, time)
  cut = open_with_no_future(time)
  for title in whole.texts(css(".jobs cite")) {
    for tab in [whole, cut] { choose_in_timeline(tab, title) }
    expect whole.screen() == cut.screen()
    for tab in [whole, cut] { scrub_to(tab, time) }
    expect whole.screen() == cut.screen()
    expect whole.count(css(".late")) == cut.count(css(".late"))
  }
}

test "a jump carries no figure back with it" {
  set_time_limit(120s)
  title = each("Choir Hymnals", "Wedding Album", "County Atlas", "Law Reports", "Kitchen Notebook")
  jumped = open_tab("/")
  choose_late(jumped, title)
  place = jumped.value("Moment").to_int() else panic("the scrubber has no place")
  cut = open_with_no_future(scale.time_at(place))
  choose_in_timeline(cut, title)

  // The sheet's header and bookmarks differ, since only the one that jumped has a way back.
  expect jumped.texts(css(".margin header, .bookmarks"))
    == ["Job sheet Back to the late jobs", "When it got stuck When you chose it"]
  figures = css(".transport, .floor, .margin section > :not(header, .bookmarks), .panel")
  expect jumped.texts(figures) == cut.texts(figures) and cut.count(css(".obstacle")) == 1
  expect marks(jumped) == marks(cut)
  expect sizes(jumped) == sizes(cut)
}

test "a changed page whose logs stop early really has the rest of neither" {
  tab = open_with_no_future(november(2, 12), all_but_the_air)
  tab.click("Go to the end")
  expect tab.texts(css(".verdict")) == List<Text>.filled(4, "Too soon to say")
}

// The comparison, a job's sheet and where it jumps to, and then each of the other records.
fn tour(tab: BrowserTab, title: Str, time: Time) -> List<Text> {
  var seen: List<Text> = [tab.screen()]
  seen += tab.texts(css(".gain")) + tab.texts(css(".loss"))
  choose_in_comparison(tab, title)
  seen.push(tab.screen())
  scrub_to(tab, time)
  for name in ["Ledger", "Day book", "Timeline"] {
    open_record(tab, name)
    seen.push(tab.screen())
  }

  seen + marks(tab)
}

fn expect_no_leak(wanted: Changes, title: Str, time: Time) {
  whole = open_tab("/")
  switch_on(whole, wanted)
  scrub_to(whole, time)
  cut = open_with_no_future(time, wanted)
  expect tour(whole, title, time) == tour(cut, title, time)
  for tab in [whole, cut] { tab.close() }
}

test "in every combination, the page shows what it would if both logs stopped at the clock" {
  set_time_limit(120s)
  expect_no_leak(combinations[each(1..combinations.size)], "County Atlas", november(10, 13))
}

test "just before a job leaves either fortnight, the comparison doesn't give it away" {
  set_time_limit(120s)
  index = each(0..10)
  for world in [as_it_happened, all_but_the_air] {
    subject = replay.at(fortnight.entries(world), calendar.end, world).shop.jobs[index]
    left = subject.left_at() else continue
    expect_no_leak(all_but_the_air, subject.ticket.title, left - 1)
  }
}

test "shares that are scrubbed back to are what they would be if the logs stopped there" {
  set_time_limit(120s)
  wanted = each(as_it_happened, all_but_the_air)
  time = november(12, 13)
  whole = open_tab("/")
  whole.click("Shares of the stay")
  switch_on(whole, wanted)
  open_record(whole, "Ledger")
  scrub_to(whole, time)
  cut = open_with_no_future(time, wanted)
  cut.click("Shares of the stay")
  open_record(cut, "Ledger")
  expect whole.screen() == cut.screen() and whole.has_text(css(".total"), "100% of")
  for tab in [whole, cut] { choose_in_ledger(tab, "County Atlas") }
  expect whole.screen() == cut.screen()
}
