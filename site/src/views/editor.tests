import test_tabs { BrowserTab, css, open_tab }
import ../fixtures { small_move }
import ../steps { accept, notice_count, set_stop }

with test_tabs

fn open_editor() -> BrowserTab {
  tab = open_tab("/")
  tab.click("Edit proposal")
  tab
}

fn point_at(tab: BrowserTab, avenue: Int, street: Int) {
  tab.point_at(css(".map"), F64(48 * avenue), F64(48 * street))
}

fn carry(tab: BrowserTab, from: (Int, Int), to: (Int, Int)) {
  point_at(tab, from.0, from.1)
  tab.pointer_down()
  point_at(tab, to.0, to.1)
}

test "dragging a stop back over the creek shows at once that nobody is stranded" {
  tab = open_editor()
  expect tab.count(css(".map .effect-stranded")) == 3
  carry(tab, (7, 2), (9, 2))
  expect tab.count(css(".map .effect-stranded")) == 0 and tab.is_disabled("Undo")
  expect tab.texts(css(".loads li > span"))[1..3] == ["13/24", "24/28"]
  expect tab.count(css(".map .walk")) == 3 and tab.texts(css(".figures dd"))[6] == "0 children"
  tab.pointer_up()
  expect tab.is_visible("Review 7 changes") and tab.is_visible("Corner of Cedar & 10th")
  tab.click("Undo")
  expect tab.is_visible("Review 8 changes") and tab.is_disabled("Undo")
}

test "a drag does nothing if it's escaped, or ends on another stop" {
  tab = open_editor()
  carry(tab, (7, 2), (9, 2))
  tab.press("escape")
  tab.pointer_up()
  carry(tab, (7, 2), (7, 1))
  tab.pointer_up()
  expect tab.is_disabled("Undo") and tab.count(css(".stop")) == 18
}

test "an accepted change that's altered has to be decided again, and the others stand" {
  tab = open_tab("/")
  accept(tab, "Cedar & 1st + Cedar & 3rd")
  accept(tab, small_move)
  set_stop(tab, "Ivy", "8th", "Bus 2")
  tab.click("Review 8 changes")
  expect notice_count(tab) == 7 and tab.is_visible("1 of 8 decided")
  expect tab.texts(css("h2")) == ["The whole proposal"]
  accept(tab, small_move)
  expect tab.is_visible("This stop passes from Bus 4 to Bus 2, and moves 1 block west.")
}

test "an accepted change that's altered and put back has to be decided again" {
  tab = open_tab("/")
  accept(tab, "Hazel & 4th")
  set_stop(tab, "Hazel", "4th", "No stop")
  tab.click("Bus 4")
  tab.click("Review 8 changes")
  expect notice_count(tab) == 0 and tab.is_visible("0 of 8 decided")
}

test "stops are added and removed at the corner that's picked" {
  tab = open_editor()
  carry(tab, (0, 5), (0, 5))
  tab.pointer_up()
  tab.click("Bus 1")
  carry(tab, (9, 0), (9, 0))
  tab.pointer_up()
  tab.click("No stop")
  tab.click("Review 10 changes")
  expect tab.is_visible("Added · Bus 1") and tab.is_visible("Removed · Bus 3")
  expect notice_count(tab) == 0
}

test "a second finger can't move or drop the stop that the first is holding" {
  tab = open_editor()
  tab.finger_down(css(".map"), 336.0, 96.0)
  tab.finger_down(css(".map"), 48.0, 0.0, finger: 2)
  tab.finger_move(css(".map"), 0.0, 48.0, finger: 2)
  tab.finger_up(finger: 2)
  expect tab.is_disabled("Undo")
  tab.finger_move(css(".map"), 432.0, 96.0)
  tab.finger_up()
  expect tab.is_visible("Review 7 changes")
}
