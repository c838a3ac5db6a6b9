// Steps that the page tests share.
import json
import test_tabs { BrowserTab, css, in_row, open_tab }
import ./rules/review { Review }

// Saves as another tab would. This one doesn't hear of that if it's frozen at the time.
pub fn store_review(tab: BrowserTab, review: Review, is_heard: Bool = true) {
  tab.store(:unsent, "bus-route-review", json.encode(review), is_heard: is_heard)
}

pub fn stored_review(tab: BrowserTab) -> Review {
  json.decode<Review>(tab.stored(:unsent, "bus-route-review") else panic("nothing is saved"))
}

pub fn open_with(review: Review) -> BrowserTab {
  tab = open_tab("/")
  store_review(tab, review)
  tab.reload()
  tab
}

pub fn open_entry(tab: BrowserTab, title: Str) { tab.click(css(".entry b", text: title)) }

pub fn accept(tab: BrowserTab, title: Str) {
  open_entry(tab, title)
  tab.click("Accept")
}

pub fn accepted_titles(tab: BrowserTab) -> List<Text> {
  tab.click("Review")
  tab.texts(css(".change:has([data-verdict=accepted]) b"))
}

// `side` is "before" for the left-hand map, or "after".
pub fn map_loads(tab: BrowserTab, side: Str) -> List<Text> {
  tab.texts(css(".side-{side} .loads li > span"))
}

// This finds the Notices tab too, whose whole label has a count in it.
pub fn open_screen(tab: BrowserTab, label: Str) { tab.click(css("[role=tab] span", text: label)) }

pub fn open_notices(tab: BrowserTab) { open_screen(tab, "Notices") }

pub fn notice_count(tab: BrowserTab) -> Int? { tab.texts(css(".notice-count"))[0].to_int() }

// `bus` is a button's label, such as "Bus 3" or "No stop".
pub fn set_stop(tab: BrowserTab, street: Str, avenue: Str, bus: Str) {
  tab.click("Edit proposal")
  tab.type("Street", "{street} St")
  tab.type("Avenue", "{avenue} Ave")
  tab.click(bus)
}

// Posts a guard by typing, which unlike the map needs no layout.
pub fn post_guard(tab: BrowserTab, crossing: Str) {
  tab.click("Edit proposal")
  tab.type("Guarded crossings", crossing)
  tab.press("down")
  tab.press("enter")
  tab.press("escape")
}

pub fn remove_guard(tab: BrowserTab, crossing: Str) {
  tab.click("Edit proposal")
  tab.click("Remove: {crossing}")
}

// A family's notice, as it's copied.
pub fn notice_for(tab: BrowserTab, name: Str) -> Text {
  open_notices(tab)
  tab.click("Copy the {name} family's notice")
  tab.copied() else panic("nothing was copied")
}

pub fn mark_as_sent(tab: BrowserTab) {
  open_notices(tab)
  tab.click("Mark as sent")
  tab.click("Yes, they're sent")
}

pub fn notified(tab: BrowserTab) -> List<Text> {
  open_notices(tab)
  tab.texts(css(".letter h3")).map(it => "{it.cut(' ').0}")
}

pub fn confirm_start_over(tab: BrowserTab) {
  tab.click("Start over")
  tab.click("Yes, start over")
}

pub fn look_up(tab: BrowserTab, name: Str) {
  tab.type("Find a family", name)
  tab.press("enter")
}

// `agreed` is the length of the walk, if the parent has to agree to it.
pub fn choose_stop(tab: BrowserTab, name: Str, stop: Str, agreed: Str? = none) {
  look_up(tab, name)
  tab.click("Choose a stop")
  if agreed is some(walk) { tab.click(in_row(stop, "The parent agrees to walk {walk}")) }
  tab.click("Choose {stop}")
}

// A family's stop, bus and pickup, as its doorstep gives them.
pub fn trip_of(tab: BrowserTab, name: Str) -> Text {
  look_up(tab, name)
  match tab.texts(css(".doorstep dd")).map(it => "{it.cut_text(" was ").0}") {
    [corner, bus, _, pickup, ..] => "{corner}, {bus}, {pickup.cut(' ').0}"
    else => "Unserved"
  }
}

// A family's doorstep's label, and then anything that it says the family was last told.
pub fn standing_of(tab: BrowserTab, name: Str) -> List<Text> {
  look_up(tab, name)
  tab.texts(css(".doorstep .effect-label, .doorstep .last-told"))
}

// The lines of the downloaded spreadsheet, without their quotes. The first has the headings.
pub fn downloaded_sheet(tab: BrowserTab) -> List<Text> {
  tab.click("Stop lists")
  tab.click("Download CSV")
  file = tab.downloads().last() else panic("nothing was downloaded")
  file.text().replace("\"", "").lines().map(line => "{line}")
}

pub fn table_rows(tab: BrowserTab, within: Str) -> List<Text> {
  columns = tab.count(css("{within} thead th"))
  tab.texts(css("{within} tbody td")).chunks(columns).map(row => row.join(" | "))
}
