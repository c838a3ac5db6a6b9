import test_tabs { BrowserTab, css, open_tab }
import ../fixtures { small_move }
import ../steps { accept, map_loads, notice_count, open_entry, set_stop }

with test_tabs

test "the proposal's changes are recognized and listed" {
  tab = open_tab("/")
  expect tab.texts(css(".change b")) == [
    "Alder & 6th + Birch & 5th",
    "Cedar & 1st + Cedar & 3rd",
    "Cedar & 4th",
    "Cedar & 10th → Cedar & 8th",
    "Hazel & 2nd",
    "Hazel & 11th",
    "Ivy & 9th → Ivy & 8th",
    "Hazel & 4th",
  ]
  expect tab.texts(css(".change .kind")) == [
    "Merged · Bus 2", "Merged · Bus 1", "Transferred · Bus 2 → Bus 1", "Moved · Bus 3",
    "Transferred · Bus 1 → Bus 4", "Transferred · Bus 4 → Bus 3", "Moved · Bus 4", "Added · Bus 4",
  ]
}

test "a move across the creek is ringed on the maps, and shows who it strands" {
  tab = open_tab("/")
  open_entry(tab, "Cedar & 10th → Cedar & 8th")
  expect tab.is_visible("This stop of Bus 3 moves 2 blocks west.")
  expect tab.texts(css(".heading .badge")) == ["5 children lose the bus"]
  expect tab.attribute(css(".side-before .stop:has(.ring)"), "transform") == "translate(432 96)"
  expect tab.attribute(css(".side-after .stop:has(.ring)"), "transform") == "translate(336 96)"
  expect tab.count(css(".side-after .effect-stranded")) == 3
  expect tab.count(css(".side-before .effect-stranded")) == 0
}

test "a stop that closes with no other near it is removed, and says who loses the bus" {
  set_time_limit(120s)
  tab = open_tab("/")
  set_stop(tab, "Fir", "10th", "No stop")
  tab.click("Review")
  open_entry(tab, "Fir & 10th")
  expect tab.is_visible("This stop closes, with no other within 2 blocks.")
  expect tab.texts(css(".heading .badge")) == ["4 children lose the bus"]
  tab.click("Accept")
  expect notice_count(tab) == 8
}

test "a transfer overloads a bus until another has made room on it" {
  tab = open_tab("/")
  open_entry(tab, "Hazel & 2nd")
  expect tab.texts(css(".heading .badge")) == ["Bus 4 is overloaded by 3"]
  accept(tab, "Hazel & 11th")
  open_entry(tab, "Hazel & 2nd")
  expect tab.texts(css(".heading .badge")) == []
  expect map_loads(tab, "after") == ["20/28", "18/24", "24/28", "22/24"]
}

test "a change that makes room on an overloaded bus says so, whatever its verdict" {
  tab = open_tab("/")
  accept(tab, "Hazel & 2nd")
  open_entry(tab, small_move)
  expect tab.texts(css(".heading .badge")) == []

  warning = "Without this change, Bus 4 is overloaded by 3"
  open_entry(tab, "Hazel & 11th")
  expect tab.texts(css(".heading .badge")) == [warning]
  for verdict in ["Decline", "Accept"] {
    tab.click(verdict)
    expect tab.texts(css(".heading .badge")) == [warning]
  }
}

test "a bus that's overloaded either way is given both figures, which fit a phone" {
  set_time_limit(120s)
  tab = open_tab("/")
  for title in tab.texts(css(".change b")) {
    if title != "Hazel & 11th" { accept(tab, title) }
  }

  open_entry(tab, "Hazel & 11th")
  expect tab.texts(css(".heading .badge"))
    == ["Without this change, Bus 4 is overloaded by 6 (by 1 with it)"]
  tab.resize(360, 740)
  expect not tab.overflows_horizontally(css("html"))
}

test "a double click accepts one change, and she can change her mind" {
  tab = open_tab("/")
  tab.click("Review the changes")
  tab.double_click("Accept")
  expect tab.is_visible("1 of 8 decided") and tab.is_visible("1 change")
  tab.click("Decline")
  expect tab.is_visible("1 of 8 decided") and tab.is_visible("0 changes")
}

test "accepting each change in turn ends at the proposal's routes" {
  tab = open_tab("/")
  proposed = tab.texts(css(".side-after .loads li"))
  tab.click("Review the changes")
  for _ in 0..8 {
    tab.click("Accept")
    tab.click("Next")
  }

  expect tab.texts(css("h2")) == ["Accepted so far"]
  expect tab.texts(css(".side-after .loads li")) == proposed
}

// The loads and the routes on one of the twin maps.
fn drawn(tab: BrowserTab, side: Str) -> List<Text> {
  routes = [1, 2, 3, 4].map(
    bus => tab.attribute(css(".side-{side} .route.bus-{bus}"), "points")
      else panic("a route is missing")
  )
  tab.texts(css(".side-{side} .loads li")) + routes
}

test "a change's two maps are what she has before and after accepting it" {
  tab = open_tab("/")
  var revised = drawn(tab, "before")
  for title in ["Hazel & 11th", "Cedar & 4th", "Hazel & 2nd"] {
    open_entry(tab, title)
    promised = drawn(tab, "after")
    expect drawn(tab, "before") == revised and promised != revised
    tab.click("Accept")
    open_entry(tab, "Accepted so far")
    revised = drawn(tab, "after")
    expect revised == promised
  }
}

test "a double click on the way in doesn't land on the Accept that appears under it" {
  tab = open_tab("/")
  tab.resize(1440, 900)
  tab.point_at("Review the changes", 5.0, 5.0)
  tab.double_click("Review the changes")
  expect tab.is_visible("0 of 8 decided")
}

test "each warning in the list is on its own change, and follows what's been accepted" {
  tab = open_tab("/")
  (strands, overloads) = ("5 children lose the bus.", "Bus 4 is overloaded by 3.")
  whole: List<Text> = [strands, "Bus 4 is overloaded by 1."]
  warned = css(".entry:has(.bad) b")

  // Cedar & 4th adds the Eriksens' two children and the Moreaus' one to Bus 1, which has 27 of 28.
  expect tab.texts(warned)
    == ["Whole proposal", "Cedar & 4th", "Cedar & 10th → Cedar & 8th", "Hazel & 2nd"]
  expect tab.texts(css(".entry .bad")) == whole + ["Bus 1 is overloaded by 2.", strands, overloads]

  // Hazel & 4th would now put three more children on a bus that's already overloaded.
  accept(tab, "Hazel & 2nd")
  expect tab.texts(warned) == [
    "Whole proposal",
    "Cedar & 10th → Cedar & 8th",
    "Hazel & 2nd",
    "Hazel & 4th",
    "Accepted so far",
  ]
  expect tab.texts(css(".entry .bad"))
    == whole + [strands, overloads, "Bus 4 is overloaded by 6.", overloads]
}
