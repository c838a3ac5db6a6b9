import test_tabs { BrowserTab, css, open_tab }
import ../fixtures { small_move }
import ../steps { accept, open_entry }

with test_tabs

fn cells(tab: BrowserTab, field: Str) -> List<Text> { tab.texts(css(".cell[data-column={field}]")) }

test "each affected child has a row, with the worst off first" {
  tab = open_tab("/")
  open_entry(tab, small_move)
  expect cells(tab, "name") == [
    "Vera Ortiz Grade 3 · 934 Ivy St",
    "Tess Ortiz Grade 1 · 934 Ivy St",
    "Enzo Quinn Grade K · 792 Ivy St",
  ]
  expect cells(tab, "severity") == ["Walks farther", "Walks farther", "Walks less"]
  expect cells(tab, "walk") == ["0.25 mi +0.20 mi", "0.25 mi +0.20 mi", "0.05 mi −0.20 mi"]
  expect ["stop", "bus", "pickup", "ride", "wait"].map(field => cells(tab, field)[0])
    == ["Ivy & 8th was Ivy & 9th", "Bus 4", "7:35 1 min later", "11 min −1 min", "14 min"]

  tab.click(css("th button", text: "Walk"))
  expect cells(tab, "severity")[0] == "Walks less"
}

test "with nothing accepted the table is empty, until unaffected children are included" {
  tab = open_tab("/")
  open_entry(tab, "Accepted so far")
  expect tab.is_visible("No child's trip changes.")
  tab.click("Include unaffected children")
  expect cells(tab, "severity")[..4] == ["Unserved", "Unserved", "Unserved", "No change"]
}

test "the children who lose the bus come first, though she had paged through another comparison" {
  tab = open_tab("/")
  accept(tab, "Cedar & 10th → Cedar & 8th")
  accept(tab, "Hazel & 2nd")
  tab.click("Page 2")
  open_entry(tab, "Accepted so far")
  expect cells(tab, "severity").count(it => it == "Loses the bus") == 5
}

test "every comparison opens on its first page, from the last page of any other" {
  set_time_limit(120s)
  tab = open_tab("/")
  tab.click("Include unaffected children")
  for key in List.filled(9, "j") + List.filled(9, "k") {
    tab.click("Page 4")
    expect tab.is_visible("76–87 of 87")
    tab.press(key)
    expect tab.is_visible("1–25 of 87")
  }
}

test "a search carries over to the next comparison" {
  tab = open_tab("/")
  tab.type("Search", "Quinn")
  tab.press("enter")
  open_entry(tab, small_move)
  expect cells(tab, "name") == ["Enzo Quinn Grade K · 792 Ivy St"]
}
