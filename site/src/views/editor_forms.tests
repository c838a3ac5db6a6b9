import test_tabs { css, open_tab }
import ../fixtures { small_move }
import ../steps { accept, accepted_titles, look_up, notice_count, open_notices, set_stop }

with test_tabs

test "moving a stop by keyboard doesn't take back her acceptance of a change nearby" {
  tab = open_tab("/")
  accept(tab, small_move)

  // Until the stop has its new corner, it's taken to merge into Ivy & 8th.
  set_stop(tab, "Ginkgo", "8th", "No stop")
  set_stop(tab, "Ginkgo", "7th", "Bus 4")
  tab.click("Review 9 changes")
  expect accepted_titles(tab) == [small_move]
  expect notice_count(tab) == 2
}

test "a guard at the creek lets two stranded children reach the moved stop" {
  tab = open_tab("/")
  accept(tab, "Cedar & 10th → Cedar & 8th")
  tab.click("Edit proposal")
  tab.click(css("[data-tip='Mill Creek at Cedar St: forbidden']"))
  look_up(tab, "Gallagher")
  expect tab.texts(css(".heading .badge")) == ["3 children lose the bus"]
  expect tab.attribute(css(".side-after .walk"), "points")
    == "396,96 384,96 372,96 360,96 348,96 336,96"

  // Today's map still has today's crossings.
  expect tab.count(css(".side-before .forbidden")) == 23
    and tab.count(css(".side-after .forbidden")) == 22
}

test "a guard can be posted by typing, and taken away on the map" {
  tab = open_tab("/")
  tab.click("Edit proposal")
  tab.type("Guarded crossings", "creek cedar")
  tab.press("down")
  tab.press("enter")
  expect tab.count(css(".map .effect-stranded")) == 2 and tab.count(css(".map .forbidden")) == 22
  tab.click(css("[data-tip='Mill Creek at Cedar St: guarded']"))
  expect tab.count(css(".map .effect-stranded")) == 3 and tab.is_disabled("Start over")
}

test "a shorter limit notifies the families that it cuts off, with no change accepted" {
  tab = open_tab("/")
  tab.click("Edit proposal")
  tab.type("Longest walk", "0.30 mi")
  tab.reload()
  open_notices(tab)
  expect notice_count(tab) == 3
    and tab.has_text(css(".heading"), "The walking rules have been edited.")
  expect tab.texts(css(".ends-service h3")).map(it => "{it.cut(' ').0}")
    == ["Kowalski", "Medina", "Novak"]
}
