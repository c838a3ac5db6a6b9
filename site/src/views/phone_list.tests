import test_tabs { BrowserTab, css, open_tab }
import ../fixtures { all_accepted, loosest_rules, small_move }
import ../rules/plan { Plan, stop }
import ../steps {
  accept, choose_stop, mark_as_sent, notice_count, notice_for, notified, open_notices, post_guard,
  remove_guard, standing_of, store_review, table_rows, trip_of,
}

with test_tabs

const by_5th = "Railway at 4th Ave is closed. The walk to Fir & 4th is now 0.45 mi. Cross only with the guard: Railway at 5th Ave."

fn phone_calls(tab: BrowserTab) -> List<Text> {
  open_notices(tab)
  tab.texts(css(".phone-list li p"))
}

// Rahman is told to cross at 4th Ave, which then loses its guard.
fn after_closing_rahmans_crossing() -> BrowserTab {
  tab = open_tab("/")
  post_guard(tab, "Railway at 4th Ave")
  post_guard(tab, "Railway at 5th Ave")
  tab.type("Longest walk", "0.45 mi")
  expect notified(tab) == ["Rahman"]
  expect tab.texts(css(".letter dd")) == ["Fir & 4th", "Bus 1", "7:51 a.m.", "0.35 mi"]
  expect tab.texts(css(".where-to-cross")) == ["Cross only with the guard: Railway at 4th Ave."]
  mark_as_sent(tab)
  expect not tab.is_visible("Call these families")
  remove_guard(tab, "Railway at 4th Ave")
  tab
}

test "a family whose crossing closes is listed to be called, until she marks it" {
  set_time_limit(120s)
  tab = after_closing_rahmans_crossing()
  expect phone_calls(tab) == [by_5th] and notice_count(tab) == 0
  expect tab.is_visible("Call these families") and tab.is_visible("Rahman family")
  tab.click("Mark as called: Rahman family")
  expect phone_calls(tab) == []
  tab.reload()
  expect phone_calls(tab) == [] and notice_count(tab) == 0

  // It's now the walk by 5th Ave that they were told, so that's the one that can close.
  post_guard(tab, "Railway at 4th Ave")
  expect phone_calls(tab) == []
  remove_guard(tab, "Railway at 5th Ave")
  expect phone_calls(tab) == [
    "Railway at 5th Ave is closed. The walk to Fir & 4th is now 0.35 mi. Cross only with the guard: Railway at 4th Ave.",
  ]
  remove_guard(tab, "Railway at 4th Ave")
  tab.click("Review")
  accept(tab, "Hazel & 4th")
  expect notice_for(tab, "Rahman").contains("Walk: 0.35 mi (was 0.45 mi)")
}

test "the call is dropped while the guard is back, or a notice is due" {
  set_time_limit(120s)
  tab = after_closing_rahmans_crossing()
  tab.click("Undo")
  expect phone_calls(tab) == []
  tab.click("Redo")
  expect phone_calls(tab) == [by_5th]
  remove_guard(tab, "Railway at 5th Ave")
  expect phone_calls(tab) == [] and notified(tab) == ["Rahman"]
  tab.click("Undo")
  expect phone_calls(tab) == [by_5th] and notified(tab) == []
}

test "a call outlasts other families' notices, and isn't downloaded with them" {
  set_time_limit(120s)
  tab = after_closing_rahmans_crossing()
  tab.click("Review")
  accept(tab, small_move)
  expect notified(tab) == ["Ortiz", "Quinn"]
  tab.click("Download text")
  expect not tab.downloads()[0].text().contains("Rahman")
  mark_as_sent(tab)
  expect phone_calls(tab) == [by_5th]
  tab.resize(360, 740)
  expect not tab.overflows_horizontally(css("html"))
  expect not tab.overflows_horizontally(css("[role=tablist]"))
}

test "with every family on record and the longest walks, a double click marks just one call" {
  set_time_limit(120s)
  tab = open_tab("/")
  tab.resize(1440, 900)
  store_review(tab, all_accepted(Plan([stop(3, 5, :two)]), loosest_rules))
  tab.reload()
  expect notice_count(tab) == 56
  mark_as_sent(tab)
  remove_guard(tab, "Railway at 4th Ave")
  listed = phone_calls(tab).size
  expect listed > 1 and tab.texts(css(".phone-count")) == ["{listed} to call"]
  tab.point_at(css(".phone-list li:first-child button"), 5.0, 5.0)
  tab.double_click(css(".phone-list li:first-child button"))
  expect phone_calls(tab).size == listed - 1
}

test "a family with a chosen stop is called while its walk is within what it agreed to" {
  set_time_limit(120s)
  tab = open_tab("/")
  choose_stop(tab, "Rahman", "Fir & 4th", agreed: "0.85 mi")
  post_guard(tab, "Railway at 4th Ave")
  expect notice_for(tab, "Rahman").contains("Walk: 0.35 mi\n") and notice_count(tab) == 1
  mark_as_sent(tab)
  expect tab.texts(css(".phone-count")) == []
  remove_guard(tab, "Railway at 4th Ave")
  expect notice_count(tab) == 0 and tab.texts(css(".phone-count")) == ["1 to call"]
  expect phone_calls(tab) == [
    "Railway at 4th Ave is closed. The walk to Fir & 4th is now 0.85 mi. Cross only with the guard: Railway at 6th Ave.",
  ]

  remove_guard(tab, "Railway at 6th Ave")
  expect phone_calls(tab) == [] and tab.texts(css(".phone-count")) == [] and notice_count(tab) == 1
  expect notice_for(tab, "Rahman")
    .contains("This replaces our earlier notice.\nSana and Alma will no longer have Bus 1")
  expect trip_of(tab, "Rahman") == "Unserved"
  tab.click("Stop lists")
  expect table_rows(tab, ".chosen-stops")
    == ["Rahman | Fir & 4th | 0.85 mi | On hold: No safe walk within 0.85 mi"]
}

const not_at_dogwood = "Do not cross: Mill Creek at Dogwood St has no guard now."
const not_at_10th = "Do not cross: Mill Creek at 10th Ave has no guard now."

test "a correction that takes the place of a call names each crossing that has closed" {
  set_time_limit(120s)
  tab = open_tab("/")
  post_guard(tab, "Mill Creek at Dogwood St")
  post_guard(tab, "Mill Creek at 10th Ave")
  choose_stop(tab, "Olsen", "Fir & 10th", agreed: "0.75 mi")
  first = notice_for(tab, "Olsen")
  expect first.contains("guard: Mill Creek at Dogwood St, then Mill Creek at 10th Ave.")
  expect not first.contains("Do not cross")
  mark_as_sent(tab)
  remove_guard(tab, "Mill Creek at Dogwood St")
  expect phone_calls(tab).size == 1
  expect standing_of(tab, "Olsen")[1..]
    == ["Last told: Bus 3 from Fir & 10th at 7:42. A call is due."]

  tab.click("Review")
  accept(tab, "Cedar & 10th → Cedar & 8th")
  expect phone_calls(tab) == []
  correction = notice_for(tab, "Olsen")
  expect correction.contains("7:32 a.m. (was 7:42 a.m.)")
  expect correction.lines().filter(it => it.starts_with("Do not")) == [not_at_dogwood]
  expect tab.texts(css(".do-not-cross")) == [not_at_dogwood]

  remove_guard(tab, "Mill Creek at 10th Ave")
  both = "\n{not_at_dogwood}\n{not_at_10th}\n"
  expect notice_for(tab, "Olsen").contains(both)
  expect tab.texts(css(".do-not-cross")) == [not_at_dogwood, not_at_10th]
  tab.click("Download text")
  expect tab.downloads()[0].text().contains(both)
}
