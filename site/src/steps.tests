// Steps that the page tests share.
import test_tabs { BrowserTab, css }

pub fn open_entry(tab: BrowserTab, title: Str) { tab.click(css(".entry b", text: title)) }

pub fn accept(tab: BrowserTab, title: Str) {
  open_entry(tab, title)
  tab.click("Accept")
}

pub fn open_notices(tab: BrowserTab) { tab.click(css("[role=tab] span", text: "Notices")) }

pub fn notice_count(tab: BrowserTab) -> Int? { tab.texts(css(".notice-count"))[0].to_int() }
