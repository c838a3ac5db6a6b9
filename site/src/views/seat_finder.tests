import test_tabs { BrowserTab, css, open_tab, wait }
import ../fixtures { small_move }
import ../steps { accept, choose_stop, confirm_start_over, notice_count, table_rows }

with test_tabs

const nobody = "No family can move to another bus within the walking limit."

fn find_seats(tab: BrowserTab) -> List<Text> {
  tab.click("Stop lists")
  tab.click("Find seats")
  table_rows(tab, ".seat-finder")
}

fn flags(tab: BrowserTab) -> List<Text> { tab.texts(css(".stop-list .danger")) }

fn loads(tab: BrowserTab) -> List<Text> {
  tab.texts(css(".stop-list header p")).map(it => "{it.cut(' ').0}")
}

test "one child can be moved off the bus that the whole proposal overloads" {
  set_time_limit(120s)
  tab = open_tab("/")
  for title in tab.texts(css(".change b")) { accept(tab, title) }
  expect find_seats(tab) == ["Torres | 1 child | Fir & 10th | Bus 3 | 7:32 | 0.10 mi more | Move"]
  expect tab.has_text(css(".stop-list.bus-4"), "25 of 24 seats")
  tab.click("Move Torres to Fir & 10th")
  expect loads(tab) == ["25", "12", "21", "24"] and flags(tab) == []
  expect notice_count(tab) == 45 and not tab.is_visible("Find seats")
}

test "families are moved one at a time, until the bus has room or nobody can move" {
  set_time_limit(120s)
  tab = open_tab("/")
  accept(tab, "Hazel & 2nd")
  torres = "Torres | 1 child | Fir & 10th | Bus 3 | 7:42 | 0.10 mi more | Move"
  expect find_seats(tab)
    == ["Joshi | 2 children | Fir & 10th | Bus 3 | 7:42 | 0.10 mi more | Move", torres]

  // The second click mustn't move the family whose row takes the place of the first.
  tab.point_at("Move Joshi to Fir & 10th", 5.0, 5.0)
  tab.double_click("Move Joshi to Fir & 10th")
  expect flags(tab) == ["Bus 4 is overloaded by 1"] and table_rows(tab, ".seat-finder") == [torres]
  wait(1s)
  tab.click("Move Torres to Fir & 10th")
  expect loads(tab)[2..] == ["22", "24"] and flags(tab) == []

  confirm_start_over(tab)
  expect tab.is_visible("No family has a chosen stop.")
  tab.click("Review")
  accept(tab, "Cedar & 4th")
  expect find_seats(tab) == ["Moreau | 1 child | Birch & 5th | Bus 2 | 7:46 | 0.20 mi more | Move"]
  expect not tab.is_visible(nobody)
  tab.click("Move Moreau to Birch & 5th")
  expect flags(tab) == ["Bus 1 is overloaded by 1"] and tab.is_visible(nobody)
}

test "a move takes the place of a choice that's on hold, and of its consent" {
  set_time_limit(120s)
  tab = open_tab("/")
  choose_stop(tab, "Torres", "Ivy & 9th", agreed: "0.45 mi")
  choose_stop(tab, "Joshi", "Hazel & 11th")
  accept(tab, small_move)
  accept(tab, "Hazel & 2nd")
  expect find_seats(tab).map(it => "{it.cut(' ').0}") == ["Torres"]
  tab.resize(360, 740)
  expect not tab.overflows_horizontally(css("html"))
  tab.click("Move Torres to Fir & 10th")
  expect table_rows(tab, ".chosen-stops")
    == ["Joshi | Hazel & 11th | None | In force", "Torres | Fir & 10th | None | In force"]
}
