// Steps and questions that the page tests share.
import test_tabs { BrowserTab, css, open_tab }
import ./archive { Archive }
import ./calendar { Time, november }
import ./changes { Change, Changes }
import ./replay { Entry }
import ./scale

pub fn scrub_to(tab: BrowserTab, time: Time) { tab.type("Moment", "{scale.position(time)}") }

pub fn scrub(tab: BrowserTab, date: Int, hours: Int, minutes: Int = 0) {
  scrub_to(tab, november(date, hours, minutes: minutes))
}

pub fn open_at(date: Int, hours: Int, minutes: Int = 0) -> BrowserTab {
  tab = open_tab("/")
  scrub(tab, date, hours, minutes: minutes)
  tab
}

// Opens the page on this log in place of the fortnight's. The test has to provide Archive.
pub fn open_log(log: [Entry]) -> BrowserTab {
  Archive.entries.answer_next(log)
  open_tab("/")
}

// The changes have to be off to begin with.
pub fn switch_on(tab: BrowserTab, changes: Changes) {
  for change in Change.all {
    if changes.is_on(change) { tab.click(change.label) }
  }
}

pub fn clock(tab: BrowserTab) -> Text { tab.texts(css(".clock .date, .clock .time")).join(" ") }

pub fn choose_late(tab: BrowserTab, title: Str) { tab.click(css(".late-job cite", text: title)) }

pub fn everything_shown(tab: BrowserTab) -> List<Text> {
  tab.texts(css("[role=tab]")).reversed().map(record => {
    tab.click(record)
    "{tab.screen()} {tab.count(css(".bar"))} {tab.count(css(".skyline"))}"
  })
}

// The rows of one of the comparison's tables, which all have four columns.
pub fn rows_of(tab: BrowserTab, selector: Str) -> List<Text> {
  tab.texts(css("{selector} tbody :is(th, td)")).chunks(4).map(row => row.join("|"))
}
