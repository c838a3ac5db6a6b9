// What Mark as sent does when the notices have changed since they were printed or downloaded.
import test_tabs { BrowserTab, css, open_tab }
import ./steps { accept, notice_count, notice_for, notified, open_notices }

with test_tabs

const small_move = "Ivy & 9th → Ivy & 8th"
const warning = "The notices have changed since you last printed or downloaded them."

fn after_putting_out_small_move(control: Str) -> BrowserTab {
  tab = open_tab("/")
  accept(tab, small_move)
  open_notices(tab)
  tab.click(control)
  tab
}

// Presses Mark as sent, and gives the question and its answers.
fn ask(tab: BrowserTab) -> List<Text> {
  open_notices(tab)
  tab.click("Mark as sent")
  question(tab)
}

fn question(tab: BrowserTab) -> List<Text> { tab.texts(css("dialog h2, dialog button")) }

fn plain_question(count: Int) -> List<Text> {
  ["Mark {count} notices as sent?", "Cancel", "Yes, they're sent"]
}

test "she can mark the notices that she printed, and corrections start from those" {
  set_time_limit(120s)
  tab = after_putting_out_small_move("Print")
  expect notified(tab) == ["Ortiz", "Quinn"]
  tab.click("Review")
  accept(tab, "Hazel & 4th")
  tab.reload()
  expect ask(tab) == [warning, "Cancel", "Mark the 2 printed", "Mark the 12 on screen"]
  tab.click("Mark the 2 printed")
  expect notice_count(tab) == 12
  (second, first) = (notice_for(tab, "Ortiz"), notice_for(tab, "Abbott"))
  expect second.contains("This replaces our earlier notice.\n")
  expect second.contains("Stop: Ivy & 8th\n") and second.contains("7:30 a.m. (was 7:35 a.m.)")
  expect first.contains("7:25 a.m. (was 7:30 a.m.)") and not first.contains("This replaces")
  expect ask(tab) == plain_question(12)
  tab.click("Yes, they're sent")
  expect notice_count(tab) == 0
}

test "a printout outlasts Undo, and can be marked though no notice is due" {
  set_time_limit(120s)
  tab = after_putting_out_small_move("Download text")
  tab.click("Undo")
  expect notice_count(tab) == 0 and not tab.is_disabled("Mark as sent")
  expect ask(tab) == [warning, "Cancel", "Mark the 2 printed"]
  if each(true, false) { tab.click("Cancel") } else { tab.press("escape") }
  expect question(tab) == [] and tab.stored(:unsent, "bus-route-sent") is none

  tab.click("Redo")
  expect ask(tab) == plain_question(2)
  tab.click("Cancel")
  tab.click("Undo")
  tab.click("Mark as sent")
  tab.click("Mark the 2 printed")
  expect notified(tab) == ["Ortiz", "Quinn"] and tab.count(css(".correction")) == 2
  ortiz = notice_for(tab, "Ortiz")
  expect ortiz.contains("Ivy & 9th (was Ivy & 8th)") and ortiz.contains("7:34 a.m. (was 7:35 a.m.)")
}
