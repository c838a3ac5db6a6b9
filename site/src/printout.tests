// What Mark as sent does when the notices have changed since they were printed or downloaded.
import test_tabs { BrowserTab, css, open_tab }
import ./fixtures { all_accepted, loosest_rules, small_move }
import ./rules/plan { Plan, stop }
import ./rules/review { Review }
import ./rules/walks { WalkRules }
import ./steps {
  accept, choose_stop, confirm_start_over, mark_as_sent, notice_count, notice_for, notified,
  open_notices, post_guard, remove_guard, store_review,
}
import ./town/streets

with test_tabs

const warning = "The notices have changed since you last printed or downloaded them."

fn after_putting_out_small_move(control: Str) -> BrowserTab {
  tab = open_tab("/")
  accept(tab, small_move)
  open_notices(tab)
  tab.click(control)
  tab
}

// Presses Mark as sent, and gives the question and its answers.
fn ask(tab: BrowserTab) -> List<Text> {
  open_notices(tab)
  tab.click("Mark as sent")
  question(tab)
}

fn question(tab: BrowserTab) -> List<Text> { tab.texts(css("dialog h2, dialog > * > button")) }

fn plain_question(count: Int) -> List<Text> {
  ["Mark {count} notices as sent?", "Cancel", "Yes, they're sent"]
}

fn forget_record(tab: BrowserTab) {
  tab.click("Start over")
  tab.click("Also forget which notices were sent")
  tab.click("Yes, start over")
}

test "she can mark the notices that she printed, and corrections start from those" {
  set_time_limit(120s)
  tab = after_putting_out_small_move("Print")
  expect notified(tab) == ["Ortiz", "Quinn"]
  tab.click("Review")
  accept(tab, "Hazel & 4th")
  tab.reload()
  expect ask(tab) == [warning, "Cancel", "Mark the 2 printed", "Mark the 12 on screen"]
  tab.click("Mark the 2 printed")
  expect notice_count(tab) == 12
  (second, first) = (notice_for(tab, "Ortiz"), notice_for(tab, "Abbott"))
  expect second.contains("This replaces our earlier notice.\n")
  expect second.contains("Stop: Ivy & 8th\n") and second.contains("7:30 a.m. (was 7:35 a.m.)")
  expect first.contains("7:25 a.m. (was 7:30 a.m.)") and not first.contains("This replaces")
  expect ask(tab) == plain_question(12)
  tab.click("Yes, they're sent")
  expect notice_count(tab) == 0
}

test "a printout outlasts Undo, and can be marked though no notice is due" {
  set_time_limit(120s)
  tab = after_putting_out_small_move("Download text")
  tab.click("Undo")
  expect notice_count(tab) == 0 and not tab.is_disabled("Mark as sent")
  expect ask(tab) == [warning, "Cancel", "Mark the 2 printed"]
  if each(true, false) { tab.click("Cancel") } else { tab.press("escape") }
  expect question(tab) == [] and tab.stored(:unsent, "bus-route-sent") is none

  tab.click("Redo")
  expect ask(tab) == plain_question(2)
  tab.click("Cancel")
  tab.click("Undo")
  tab.click("Mark as sent")
  tab.click("Mark the 2 printed")
  expect notified(tab) == ["Ortiz", "Quinn"] and tab.count(css(".correction")) == 2
  ortiz = notice_for(tab, "Ortiz")
  expect ortiz.contains("Ivy & 9th (was Ivy & 8th)") and ortiz.contains("7:34 a.m. (was 7:35 a.m.)")
}

test "a printout whose walk has closed since is recorded as it read, and brings a call" {
  set_time_limit(120s)
  tab = open_tab("/")
  post_guard(tab, "Railway at 4th Ave")
  post_guard(tab, "Railway at 5th Ave")
  tab.type("Longest walk", "0.45 mi")
  open_notices(tab)
  tab.click("Print")
  remove_guard(tab, "Railway at 4th Ave")
  expect ask(tab) == [warning, "Cancel", "Mark the 1 printed", "Mark the 1 on screen"]
  tab.click("Mark the 1 printed")
  expect notice_count(tab) == 0
    and tab.has_text(css(".phone-list"), "Railway at 4th Ave is closed.")
}

test "only the latest printout counts, and copying a notice isn't one" {
  set_time_limit(120s)
  tab = after_putting_out_small_move("Print")
  tab.click("Review")
  accept(tab, "Hazel & 4th")
  _ = notice_for(tab, "Ortiz")
  expect ask(tab)[2] == "Mark the 2 printed"
  tab.click("Cancel")
  tab.click("Download text")
  expect ask(tab) == plain_question(12)
}

test "printing or downloading the stop lists isn't a printout of the notices" {
  set_time_limit(120s)
  tab = open_tab("/")
  accept(tab, small_move)
  for control in ["Stop lists", "Print", "Download CSV", "Review"] { tab.click(control) }
  accept(tab, "Hazel & 4th")
  expect ask(tab) == plain_question(12)
  tab.click("Yes, they're sent")
  expect tab.is_visible("Marked 12 notices as sent.")
}

test "a printout outlasts marking a family as called" {
  set_time_limit(120s)
  tab = open_tab("/")
  post_guard(tab, "Railway at 4th Ave")
  post_guard(tab, "Railway at 5th Ave")
  tab.type("Longest walk", "0.45 mi")
  mark_as_sent(tab)
  remove_guard(tab, "Railway at 4th Ave")
  tab.click("Review")
  accept(tab, small_move)
  expect notified(tab) == ["Ortiz", "Quinn"]
  tab.click("Print")
  tab.click("Mark as called: Rahman family")
  tab.click("Undo")
  expect notice_count(tab) == 0 and not tab.is_visible("Call these families")
  expect ask(tab) == [warning, "Cancel", "Mark the 2 printed"]
}

test "one added line makes the notices differ from the printout, though no trip does" {
  set_time_limit(120s)
  line = "This stop is by arrangement with the transportation office.\n"
  tab = after_putting_out_small_move("Print")
  printed = notice_for(tab, "Quinn")
  choose_stop(tab, "Quinn", "Ivy & 8th")
  shown = notice_for(tab, "Quinn")
  expect shown.contains(line) and shown.replace(line, "") == printed
  expect ask(tab) == [warning, "Cancel", "Mark the 2 printed", "Mark the 2 on screen"]
  tab.click("Mark the 2 printed")
  expect notice_count(tab) == 0
}

test "starting over keeps the printout, unless she forgets the record" {
  set_time_limit(120s)
  tab = after_putting_out_small_move("Print")
  confirm_start_over(tab)
  expect ask(tab) == [warning, "Cancel", "Mark the 2 printed"]
  tab.click("Cancel")
  forget_record(tab)
  expect tab.is_disabled("Mark as sent") and tab.is_disabled("Start over")
}

test "she's asked again if another tab prints other notices while she's being asked" {
  set_time_limit(120s)
  (first, second) = (open_tab("/"), open_tab("/"))
  accept(first, small_move)
  expect ask(first) == plain_question(2)
  accept(second, "Hazel & 4th")
  open_notices(second)
  second.click("Print")
  first.click("Yes, they're sent")
  expect question(first) == [warning, "Cancel", "Mark the 12 printed", "Mark the 2 on screen"]
  expect first.stored(:unsent, "bus-route-sent") is none
  first.click("Mark the 12 printed")
  expect notice_count(second) == 0 and second.is_disabled("Mark as sent")
}

test "she isn't asked again if another tab prints the very notices that she's marking" {
  set_time_limit(120s)
  (first, second) = (open_tab("/"), open_tab("/"))
  accept(first, small_move)
  expect ask(first) == plain_question(2)
  open_notices(second)
  second.click("Print")
  first.click("Yes, they're sent")
  expect question(first) == [] and notice_count(first) == 0
}

test "a tab goes by a printout, or its clearing, that it hadn't heard of" {
  set_time_limit(120s)
  tab = after_putting_out_small_move("Print")
  printout = tab.stored(:unsent, "bus-route-printout") else panic("nothing is saved")
  tab.click("Undo")
  tab.store(:unsent, "bus-route-printout", "null", is_heard: false)
  expect ask(tab) == [] and tab.is_disabled("Mark as sent")

  tab.click("Review")
  accept(tab, "Hazel & 4th")
  open_notices(tab)
  tab.store(:unsent, "bus-route-printout", printout, is_heard: false)
  expect ask(tab)[2] == "Mark the 2 printed"
  tab.click("Mark the 12 on screen")

  tab.store(:unsent, "bus-route-printout", printout, is_heard: false)
  forget_record(tab)
  tab.reload()
  open_notices(tab)
  expect tab.is_disabled("Mark as sent")
}

test "she's told if the printout can't be saved, and it still counts in that tab" {
  tab = open_tab("/")
  accept(tab, small_move)
  open_notices(tab)
  tab.set_storage_full(true)
  tab.click("Print")
  expect tab.has_text(css("body"), "Your changes couldn't be saved on this device.")
  tab.click("Undo")
  expect ask(tab) == [warning, "Cancel", "Mark the 2 printed"]
}

test "she's told if the printout can't be read, until she prints again" {
  tab = after_putting_out_small_move("Print")
  tab.store(:unsent, "bus-route-printout", `{"told": 7}`)
  tab.reload()
  open_notices(tab)
  expect tab.has_text(css(".alert"), "Your last printout couldn't be read")
  tab.click("Print")
  expect tab.count(css(".alert")) == 0
}

test "a printout for every family, with the longest walks, is marked on a phone" {
  set_time_limit(120s)
  proposal = Plan([stop(2, 2, :two), stop(8, 2, :two), stop(2, 6, :two), stop(8, 6, :two)])
  var review = all_accepted(proposal, loosest_rules)
  tab = open_tab("/")
  tab.resize(360, 740)
  open_notices(tab)
  store_review(tab, review)
  tab.click("Download text")
  crossings = tab.texts(css(".where-to-cross")).sum(it => it.split_text(", then ").size)

  review.rules = WalkRules { forbidden: Set.of(streets.crossings.map(it => it.spot)), limit: 0 }
  store_review(tab, review)
  expect ask(tab) == [warning, "Cancel", "Mark the 56 printed", "Mark the 54 on screen"]
  expect not tab.overflows_horizontally(css("dialog"))
  tab.click("Mark the 56 printed")
  expect tab.is_visible("87 children lose a bus that they were promised")
  expect tab.count(css(".do-not-cross")) == crossings and crossings > 0
  expect not tab.overflows_horizontally(css("html"))
}
