// Steps and questions that the page tests share.
import test_tabs { BrowserTab, css, open_tab }
import ./calendar { november }
import ./scale

pub fn scrub(tab: BrowserTab, date: Int, hours: Int, minutes: Int = 0) {
  tab.type("Moment", "{scale.position(november(date, hours, minutes: minutes))}")
}

pub fn open_at(date: Int, hours: Int, minutes: Int = 0) -> BrowserTab {
  tab = open_tab("/")
  scrub(tab, date, hours, minutes: minutes)
  tab
}

pub fn clock(tab: BrowserTab) -> Text { tab.texts(css(".clock .date, .clock .time")).join(" ") }

pub fn choose_late(tab: BrowserTab, title: Str) { tab.click(css(".late-job cite", text: title)) }
