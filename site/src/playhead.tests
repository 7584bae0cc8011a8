// Nothing from later leaks into the page. A leak looks the same played forward as scrubbed back, so
// these tests compare the page with one whose log stops at the moment on the clock.
import test_tabs { BrowserTab, css, open_tab }
import ./browsing { choose_late, open_log, scrub_to }
import ./calendar { november }
import ./craft { Binder, Press }
import ./invention/fortnight

with test_tabs, Archive = archive.Invented {}

const whole_log = fortnight.entries()

// The last quarter before each event, which is when a view is likeliest to give it away.
const eves = List
  .filled_by(calendar.end - calendar.start, i => calendar.start + i)
  .filter(time => whole_log.any(entry => entry.at == time + 1))

fn open_with_no_future(time: Time) -> BrowserTab {
  tab = open_log(whole_log.filter(entry => entry.at <= time))
  scrub_to(tab, time)
  tab
}

fn open_record(tab: BrowserTab, name: Str) { tab.click(css("[role=tab]", text: name)) }

// What the page says outside its text: its colours, its gauges, and the tip of each lane's last
// bar.
fn marks(tab: BrowserTab) -> List<Text> {
  kinds = [".late", ".damp", ".damp-spell", ".dry", ".closed", ".bar", ".due", ".skyline"]
  lanes = List.filled_by(14, i => "{101 + i}")
    + Press.all.map(press => "{press.name}")
    + Binder.all.map(binder => "{binder.name}")

  kinds.map(kind => "{kind} {tab.count(css(kind))}")
    + lanes.filter_map(lane => mark(tab, ".lane-{lane} .bar:not(:has(+ .bar))", "data-tip"))
    + Press.all.filter_map(press => mark(tab, ".{press.name} .gauge", "aria-valuenow"))
}

fn mark(tab: BrowserTab, selector: Str, attribute: Str) -> Text? {
  if tab.count(css(selector)) == 0 { none } else { tab.attribute(css(selector), attribute) }
}

// The size of all that's drawn to scale. This takes Chromium, which is too slow for every moment.
fn sizes(tab: BrowserTab) -> List<(F64, F64, F64)> {
  tab.bounding_boxes(css(".stretch, .gauge div, .split-bar span"))
    .map(drawn => (drawn.x, drawn.width, drawn.height))
}

test "a page whose log stops early really hasn't got the rest" {
  tab = open_with_no_future(november(2, 12))
  tab.click("Go to the end")
  expect tab.count(css(".jobs .lane")) == 4 and tab.count(css(".damp-spell")) == 0
}

test "just before each event, the page shows what it would if the log stopped there" {
  set_time_limit(120s)
  date = each(2, 3, 4, 5, 6, 9, 10, 11, 12, 13)
  whole = open_tab("/")
  whole.click("Go to the end")
  for time in eves.filter(eve => calendar.date(eve) == date).reversed() {
    scrub_to(whole, time)
    cut = open_with_no_future(time)
    expect whole.screen() == cut.screen()
    expect marks(whole) == marks(cut)
    for name in ["Ledger", "Day book"] {
      for tab in [whole, cut] { open_record(tab, name) }
      expect whole.texts(css(".panel")) == cut.texts(css(".panel"))
    }

    open_record(whole, "Timeline")
    cut.close()
  }
}

// At 11:00 on Friday 13, Law Reports is overdue and has yet to leave, at 15:30.
test "each job's sheet, and where it jumps to, are what they would be if the log stopped there" {
  set_time_limit(120s)
  time = november(each(2..=13), 11)
  whole = open_tab("/")
  scrub_to(whole, time)
  cut = open_with_no_future(time)
  for lane in 1..=whole.count(css(".jobs .lane")) {
    for tab in [whole, cut] { tab.click(css(".jobs .lane:nth-child({lane}) button")) }
    expect whole.screen() == cut.screen()
    for tab in [whole, cut] { scrub_to(tab, time) }
    expect whole.screen() == cut.screen()
    expect whole.count(css(".late")) == cut.count(css(".late"))
  }
}

test "a jump carries no figure back with it" {
  set_time_limit(120s)
  title = each("Choir Hymnals", "Wedding Album", "County Atlas", "Law Reports", "Kitchen Notebook")
  jumped = open_tab("/")
  choose_late(jumped, title)
  place = jumped.value("Moment").to_int() else panic("the scrubber has no place")
  cut = open_with_no_future(scale.time_at(place))
  cut.click(css(".jobs cite", text: title))

  // The sheet's header and bookmarks differ, since only the one that jumped has a way back.
  expect jumped.texts(css(".margin header, .bookmarks"))
    == ["Job sheet Back to the late jobs", "When it got stuck When you chose it"]
  figures = css(".transport, .floor, .margin section > :not(header, .bookmarks), .panel")
  expect jumped.texts(figures) == cut.texts(figures) and cut.count(css(".obstacle")) == 1
  expect marks(jumped) == marks(cut)
  expect sizes(jumped) == sizes(cut)
}
