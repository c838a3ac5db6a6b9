import test_tabs { css, open_tab }
import ../fixtures { small_move }
import ../steps { accept, notice_count, open_entry }

with test_tabs

test "the keys step through the changes, but don't decide one from a field or another screen" {
  tab = open_tab("/")
  for key in ["k", "a", "j", "a", "j", "d", "j", "j", "k"] { tab.press(key) }
  expect tab.texts(css("h2")) == ["Cedar & 4th"]
  tab.press("/")
  expect tab.is_focused("Find a family")
  tab.press("a")
  tab.click("Stop lists")
  tab.press("a")
  tab.click("Review")
  expect tab.texts(css(".change .verdict"))[..3] == ["accepted", "declined", "undecided"]
}

test "no change is decided from behind the help" {
  tab = open_tab("/")
  open_entry(tab, small_move)
  tab.click("Help")
  tab.press("a")
  tab.click("Close")
  expect tab.is_visible("0 of 8 decided")
}

test "keys open the help, undo and redo" {
  tab = open_tab("/")
  tab.press("?")
  expect tab.is_visible("How trips are worked out")
  tab.click("Close")
  accept(tab, "Hazel & 4th")
  expect tab.is_visible("Bus 4 gets a new stop here.")
  tab.press("ctrl+z")
  expect notice_count(tab) == 0
  tab.press("ctrl+shift+z")
  expect notice_count(tab) == 12
}
