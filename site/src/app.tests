import test_tabs { css, open_tab }
import ./steps { accept }

with test_tabs

test "the first screen has the current and proposed stops side by side" {
  tab = open_tab("/")
  expect tab.count(css(".side-before .stop")) == 19 and tab.count(css(".side-after .stop")) == 18

  // Hazel & 2nd is one block east and seven south, and a block is drawn 48 wide.
  expect tab.texts(css(".side-before .stop[transform='translate(48 336)']")) == ["1"]
  expect tab.texts(css(".side-after .stop[transform='translate(48 336)']")) == ["4"]
  expect tab.count(css(".side-after .crossing.forbidden")) == 27 - 4
}

test "a route is drawn through its stops to the school" {
  tab = open_tab("/")
  expect tab.attribute(css(".side-before .route.bus-3"), "points")
    == "432,0 432,96 432,96 432,240 432,240 432,192 336,192 336,192 240,192"
}

test "each map shows its buses' loads, and flags the one that's overloaded" {
  tab = open_tab("/")
  expect tab.texts(css(".side-before .loads li > span")) == ["27/28", "18/24", "19/28", "20/24"]
  expect tab.texts(css(".side-after .loads li > span"))
    == ["25/28", "12/24", "20/28", "overloaded 25/24"]
}

test "every screen fits a phone" {
  tab = open_tab("/")
  tab.resize(360, 740)
  accept(tab, "Cedar & 10th → Cedar & 8th")
  for screen in ["Edit proposal", "Stop lists", "Notices", "Review"] {
    tab.click(css("[role=tab] span", text: screen))
    expect not tab.overflows_horizontally(css("html"))
  }
}

test "clicking and typing at random breaks nothing" {
  set_time_limit(120s)
  open_tab("/").run_random_steps(60)
}
