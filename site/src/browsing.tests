// Steps and questions that the page tests share.
import test_tabs { BrowserTab, css, open_blank_tab, open_tab }
import ./archive { Archive }
import ./calendar { Time, november }
import ./changes { Change, Changes }
import ./craft { Binder, Press, Ticket }
import ./invention/fortnight
import ./replay { Entry }
import ./scale

pub fn scrub_to(tab: BrowserTab, time: Time) { tab.type("Moment", "{scale.position(time)}") }

pub fn scrub(tab: BrowserTab, date: Int, hours: Int, minutes: Int = 0) {
  scrub_to(tab, november(date, hours, minutes: minutes))
}

pub fn open_at(date: Int, hours: Int, minutes: Int = 0) -> BrowserTab {
  tab = open_tab("/")
  scrub(tab, date, hours, minutes: minutes)
  tab
}

pub fn open_in_shares(date: Int, hours: Int) -> BrowserTab {
  tab = open_at(date, hours)
  tab.click("Shares of the stay")
  tab
}

pub fn open_phone(width: Int, height: Int) -> BrowserTab {
  tab = open_blank_tab()
  tab.add_touch_screen()
  tab.resize(width, height)
  tab.visit("/")
  tab
}

// Opens the page on this log in place of the fortnight's. The test has to provide Archive.
pub fn open_log(log: [Entry]) -> BrowserTab {
  Archive.entries.answer_next(log)
  open_tab("/")
}

// The changes have to be off to begin with.
pub fn switch_on(tab: BrowserTab, changes: Changes) {
  for change in Change.all {
    if changes.is_on(change) { tab.click(change.label) }
  }
}

pub fn clock(tab: BrowserTab) -> Text { tab.texts(css(".clock .date, .clock .time")).join(" ") }

pub fn choose_late(tab: BrowserTab, title: Str) { tab.click(css(".late-job cite", text: title)) }

pub fn choose_in_timeline(tab: BrowserTab, title: Str) { tab.click(css(".jobs cite", text: title)) }

pub fn choose_in_ledger(tab: BrowserTab, title: Str) { tab.click(css(".ledger cite", text: title)) }

pub fn choose_in_comparison(tab: BrowserTab, title: Str) {
  tab.click(css(".verdicts cite", text: title))
}

pub fn everything_shown(tab: BrowserTab) -> List<Text> {
  tab.texts(css("[role=tab]")).reversed().map(record => {
    tab.click(record)
    "{tab.screen()} {tab.count(css(".bar"))} {tab.count(css(".skyline"))}"
  })
}

// A table's cells, row by row.
pub fn cells_of(tab: BrowserTab, selector: Str) -> List<List<Text>> {
  columns = tab.count(css("{selector} thead th"))
  tab.texts(css("{selector} tbody :is(th, td)")).chunks(columns).map(row => copy row)
}

pub fn rows_of(tab: BrowserTab, selector: Str) -> List<Text> {
  cells_of(tab, selector).map(row => row.join("|"))
}

const tickets: List<Ticket> = fortnight.entries().filter_map(entry => {
  :booked(ticket) = entry.event else return none
  ticket
})

// The selector for the lane of one of the fortnight's jobs.
pub fn lane_of(title: Str) -> Text {
  ticket = tickets.first_where(each => each.title == title) else panic("no job has that title")
  ".lane-{ticket.number}"
}

// A selector for each lane that the timeline can have, once this many jobs have come in.
pub fn all_lanes(jobs: Int = tickets.size) -> List<Text> {
  tickets[..jobs].map(ticket => lane_of(ticket.title))
    + Press.all.map(press => ".lane-{press.name}")
    + Binder.all.map(binder => ".lane-{binder.name}")
}

pub fn last_bar(lane: Str) -> Text { "{lane} .bar:not(:has(+ .bar))" }

// Reads a figure such as "12¾ h" as a number of quarters.
pub fn quarters(figure: Str) -> Int {
  number = figure.strip_suffix(" h") else panic("that isn't a number of hours")
  for i, fraction in ["¼", "½", "¾"] {
    if number.strip_suffix(fraction) is some(whole) { return quarters("0{whole} h") + i + 1 }
  }

  4 * (number.to_int() else panic("that isn't a number of hours"))
}
