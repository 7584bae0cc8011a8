// Steps and questions that the page tests share.
import test_tabs { BrowserTab, css, open_blank_tab, open_tab }
import ./archive { Archive }
import ./calendar { Time, november }
import ./changes { Change, Changes }
import ./replay { Entry }
import ./scale

pub fn scrub_to(tab: BrowserTab, time: Time) { tab.type("Moment", "{scale.position(time)}") }

pub fn scrub(tab: BrowserTab, date: Int, hours: Int, minutes: Int = 0) {
  scrub_to(tab, november(date, hours, minutes: minutes))
}

pub fn open_at(date: Int, hours: Int, minutes: Int = 0) -> BrowserTab {
  tab = open_tab("/")
  scrub(tab, date, hours, minutes: minutes)
  tab
}

pub fn open_in_shares(date: Int, hours: Int) -> BrowserTab {
  tab = open_at(date, hours)
  tab.click("Shares of the stay")
  tab
}

pub fn open_phone(width: Int, height: Int) -> BrowserTab {
  tab = open_blank_tab()
  tab.add_touch_screen()
  tab.resize(width, height)
  tab.visit("/")
  tab
}

// Opens the page on this log in place of the fortnight's. The test has to provide Archive.
pub fn open_log(log: [Entry]) -> BrowserTab {
  Archive.entries.answer_next(log)
  open_tab("/")
}

// The changes have to be off to begin with.
pub fn switch_on(tab: BrowserTab, changes: Changes) {
  for change in Change.all {
    if changes.is_on(change) { tab.click(change.label) }
  }
}

pub fn clock(tab: BrowserTab) -> Text { tab.texts(css(".clock .date, .clock .time")).join(" ") }

pub fn choose_late(tab: BrowserTab, title: Str) { tab.click(css(".late-job cite", text: title)) }

pub fn everything_shown(tab: BrowserTab) -> List<Text> {
  tab.texts(css("[role=tab]")).reversed().map(record => {
    tab.click(record)
    "{tab.screen()} {tab.count(css(".bar"))} {tab.count(css(".skyline"))}"
  })
}

// A table's cells, row by row.
pub fn cells_of(tab: BrowserTab, selector: Str) -> List<List<Text>> {
  columns = tab.count(css("{selector} thead th"))
  tab.texts(css("{selector} tbody :is(th, td)")).chunks(columns).map(row => copy row)
}

pub fn rows_of(tab: BrowserTab, selector: Str) -> List<Text> {
  cells_of(tab, selector).map(row => row.join("|"))
}
