// What the page records when notices are marked as sent, and the corrections that follow.
import json
import test_tabs { BrowserTab, css, open_tab }
import ./fixtures { only_accepted, small_move }
import ./rules/record { Record, told_by }
import ./steps {
  accept, mark_as_sent, notice_count, notice_for, notified, open_entry, open_notices, open_with,
  post_guard, remove_guard,
}
import ./town/millbrook { district }

with test_tabs

const ortiz_correction = """
  To the Ortiz family, 934 Ivy St

  This replaces our earlier notice.
  The morning trip for Vera and Tess is changing.
    Stop: Ivy & 9th (was Ivy & 8th)
    Bus: Bus 4
    Pickup: 7:34 a.m. (was 7:35 a.m.)
    Walk: 0.05 mi (was 0.25 mi)
  Please be at the stop five minutes early.

  Millbrook Elementary Transportation

  """

fn after_sending_small_move() -> BrowserTab {
  tab = open_tab("/")
  accept(tab, small_move)
  mark_as_sent(tab)
  tab
}

test "downloading, copying, printing and cancelling record nothing" {
  tab = open_tab("/")
  accept(tab, small_move)
  open_notices(tab)
  for control in ["Download text", "Copy the Ortiz family's notice", "Print", "Mark as sent"] {
    tab.click(control)
  }

  expect tab.is_visible("Mark 2 notices as sent?")
  tab.click("Cancel")
  expect notified(tab) == ["Ortiz", "Quinn"] and tab.stored(:unsent, "bus-route-sent") is none
}

test "sent notices stay sent, and taking their change back brings corrections" {
  tab = after_sending_small_move()
  expect notice_count(tab) == 0 and tab.is_visible("No more notices are due.")
  expect tab.has_text(css(".heading"), "A notice is due for 0 of 56 families.")
  expect ["Print", "Download text", "Mark as sent"].all(it => tab.is_disabled(it))
  tab.reload()
  expect notice_count(tab) == 0

  open_entry(tab, small_move)
  tab.click("Decline")
  expect notified(tab) == ["Ortiz", "Quinn"] and notice_count(tab) == 2
  expect notice_for(tab, "Ortiz") == ortiz_correction
  expect tab.count(css(".letter p", text: "This replaces our earlier notice.")) == 2
  tab.click("Download text")
  expect tab.downloads()[0].text().starts_with(ortiz_correction)

  tab.click("Review")
  tab.click("Accept")
  expect notice_count(tab) == 0
}

test "Undo takes back the acceptance, and not the sending" {
  tab = after_sending_small_move()
  tab.click("Undo")
  expect notified(tab) == ["Ortiz", "Quinn"] and notice_for(tab, "Ortiz") == ortiz_correction
  expect tab.is_disabled("Undo")
  tab.click("Redo")
  expect notice_count(tab) == 0
}

test "a second notice starts from the first, and a first from today's trip" {
  tab = after_sending_small_move()
  tab.click("Review")
  accept(tab, "Hazel & 4th")
  expect notice_count(tab) == 12
  (second, first) = (notice_for(tab, "Ortiz"), notice_for(tab, "Abbott"))
  expect second.contains("This replaces our earlier notice.\n")
  expect second.contains("Stop: Ivy & 8th\n") and second.contains("7:30 a.m. (was 7:35 a.m.)")
  expect first.contains("7:25 a.m. (was 7:30 a.m.)") and not first.contains("This replaces")
}

test "a family that loses the bus is told which trip it no longer has, and where not to cross" {
  set_time_limit(120s)
  tab = open_tab("/")
  accept(tab, "Cedar & 10th → Cedar & 8th")
  post_guard(tab, "Mill Creek at Cedar St")
  expect notice_count(tab) == 9
  mark_as_sent(tab)
  remove_guard(tab, "Mill Creek at Cedar St")
  expect notified(tab) == ["Gallagher"] and not tab.is_visible("Call these families")
  expect notice_for(tab, "Gallagher").contains(
    "This replaces our earlier notice.\nCal and Paz will no longer have Bus 3 from Cedar & 8th at 7:43."
  )
  expect notice_for(tab, "Gallagher")
    .contains("\nDo not cross: Mill Creek at Cedar St has no guard now.\n")
  expect tab.texts(css(".heading .danger"))
    == ["5 children lose the bus", "2 children lose a bus that they were promised"]
}

test "she's warned that children lose a promised bus, until they've been told" {
  set_time_limit(120s)
  tab = open_tab("/")
  accept(tab, "Hazel & 4th")
  mark_as_sent(tab)
  expect tab.texts(css(".heading .danger")) == []
  tab.click("Review")
  tab.click("Decline")
  expect tab.texts(css(".heading .danger")) == []
  open_notices(tab)
  expect tab.texts(css(".heading .danger")) == ["3 children lose a bus that they were promised"]
  mark_as_sent(tab)
  expect tab.texts(css(".heading .danger")) == []
}

test "starting over asks first, and keeps the record unless she says to forget it" {
  forget = "Also forget which notices were sent"
  tab = after_sending_small_move()
  tab.click("Review")
  tab.click("Start over")
  tab.click(forget)
  if each(true, false) { tab.click("Cancel") } else { tab.press("escape") }
  expect tab.is_visible("1 of 8 decided") and tab.texts(css("h2")) == [small_move]
  expect notice_count(tab) == 0

  tab.click("Start over")
  expect not tab.is_checked(forget)
  tab.click("Yes, start over")
  expect tab.is_visible("0 of 8 decided")
  expect notified(tab) == ["Ortiz", "Quinn"] and notice_for(tab, "Ortiz") == ortiz_correction

  tab.click("Start over")
  tab.click(forget)
  tab.click("Yes, start over")
  expect notice_count(tab) == 0 and tab.is_disabled("Start over")

  // Undo brings the acceptance back, but its notices are first notices again.
  tab.click("Undo")
  tab.reload()
  expect notified(tab) == ["Ortiz", "Quinn"] and tab.count(css(".correction")) == 0
}

test "with no doorstep open, the review and the stop lists ignore the record" {
  tab = open_tab("/")
  accept(tab, small_move)
  open_entry(tab, "Accepted so far")
  review = tab.texts(css("main"))
  tab.click("Stop lists")
  lists = tab.texts(css("main"))
  mark_as_sent(tab)
  tab.click("Stop lists")
  expect tab.texts(css("main")) == lists
  tab.click("Review")
  expect tab.texts(css("main")) == review
}

test "what's recorded is what she saw, though another tab changes the list while she's asked" {
  (first, second) = (open_tab("/"), open_tab("/"))
  accept(first, small_move)
  open_notices(first)
  first.click("Mark as sent")
  accept(second, "Hazel & 4th")
  first.click("Yes, they're sent")
  expect notice_count(first) == 12 and notice_count(second) == 12
  expect notice_for(second, "Ortiz").contains("7:30 a.m. (was 7:35 a.m.)")
}

test "a tab that missed another's marking doesn't erase it" {
  tab = open_tab("/")
  accept(tab, small_move)
  review = only_accepted(["Cedar & 1st + Cedar & 3rd"])
  others = Record().with_sent(told_by(review.outcome(district).changed_calls()))
  tab.store(:unsent, "bus-route-sent", json.encode(others), is_heard: false)
  mark_as_sent(tab)

  // The other tab wrote of a merger that isn't accepted here, so its seven families need
  // correcting.
  expect notified(tab) == ["Baptiste", "Bianchi", "Farouk", "Fischer", "Flores", "Haddad", "Yang"]
}

test "a review that was saved before there was a record opens with nothing sent" {
  tab = open_with(only_accepted([small_move]))
  expect notified(tab) == ["Ortiz", "Quinn"] and tab.count(css(".correction, .alert")) == 0
}

test "she's told if the record can't be read, and keeps her review" {
  tab = after_sending_small_move()
  expect tab.count(css(".alert")) == 0
  tab.store(:unsent, "bus-route-sent", `{"told": 7}`)
  tab.reload()
  expect tab.has_text(css(".alert"), "The record of sent notices couldn't be read")
  expect tab.is_visible("1 of 8 decided") and notice_count(tab) == 2
}

test "she's told for as long as the record isn't saved" {
  warning = "Your changes couldn't be saved on this device."
  tab = open_tab("/")
  accept(tab, small_move)
  tab.set_storage_full(true)
  mark_as_sent(tab)
  expect notice_count(tab) == 0 and tab.has_text(css("body"), warning)

  // Saving the review mustn't pass for saving the record.
  tab.set_storage_full(false)
  tab.click("Review")
  accept(tab, "Cedar & 4th")
  expect tab.has_text(css("body"), warning) and tab.stored(:unsent, "bus-route-sent") is none
}
