import test_tabs { css, open_tab }
import ../steps { accept, look_up, mark_as_sent, notice_count, open_entry, standing_of, trip_of }

with test_tabs

test "a family is found by a child's name, and just its walks are traced" {
  tab = open_tab("/")
  accept(tab, "Cedar & 1st + Cedar & 3rd")
  look_up(tab, "cedar RAFI")
  expect tab.texts(css(".doorstep h3")) == ["Baptiste family 145 Cedar St"]
  expect tab.texts(css(".doorstep dd")) == [
    "Cedar & 2nd was Cedar & 1st",
    "Bus 1",
    "0.15 mi +0.10 mi",
    "7:39 4 min later",
    "16 min −4 min",
    "5 min",
  ]
  expect tab.texts(css(".doorstep .worse")) == ["+0.10 mi"]
  expect tab.attribute(css(".side-before .walk"), "points") == "12,96 0,96"
  expect tab.attribute(css(".side-after .walk"), "points") == "12,96 24,96 36,96 48,96"

  tab.click("Back to the totals")
  expect tab.is_visible("Walk farther") and tab.count(css(".side-after .walk")) == 4
}

test "a home that's picked on the map says why it's unserved" {
  tab = open_tab("/")
  tab.click(css(".side-after .home[data-family=Patel]"))
  expect tab.texts(css(".doorstep .facts"))
    == ["No stop is within a safe walk of 0.40 mi. They had Bus 3 from Cedar & 10th at 7:38."]
  expect tab.count(css(".side-after .walk")) == 0
}

test "a child's name in the table leads to the doorstep" {
  tab = open_tab("/")
  tab.click("Pia Farouk")
  expect tab.is_visible("Hugo, Milo and Pia")
}

test "a search that matches nobody says so, and picks nobody" {
  tab = open_tab("/")
  tab.type("Find a family", "Rumpelstiltskin")
  expect tab.is_visible("No family, child or address matches.")
  tab.press("enter")
  expect tab.count(css(".doorstep")) == 0
}

test "a parent isn't told of a change that she has declined" {
  tab = open_tab("/")
  open_entry(tab, "Cedar & 10th → Cedar & 8th")
  tab.click("Decline")
  tab.reload()
  look_up(tab, "Patel")
  expect tab.texts(css(".doorstep .effect-label")) == ["No change"]
  expect tab.texts(css("h2")) == ["Accepted so far"]
  expect tab.texts(css(".doorstep dd"))[..4] == ["Cedar & 10th", "Bus 3", "0.25 mi", "7:38"]

  open_entry(tab, "Whole proposal")
  tab.click(css(".side-after .home[data-family=Patel]"))
  expect tab.texts(css("h2")) == ["The whole proposal"]
  expect tab.texts(css(".doorstep .effect-label")) == ["Loses the bus"]
}

test "the doorstep says what a family was last told, and whether that still holds" {
  set_time_limit(120s)
  told = "Last told: Bus 4 from Hazel & 4th at 7:39."
  tab = open_tab("/")
  accept(tab, "Hazel & 4th")
  expect standing_of(tab, "Novak") == ["Walks less"]
  mark_as_sent(tab)
  expect standing_of(tab, "Novak") == ["Walks less", told]

  // A preview still ignores the record.
  open_entry(tab, "Hazel & 4th")
  tab.click("Decline")
  open_entry(tab, "Cedar & 4th")
  expect tab.texts(css(".doorstep .effect-label, .last-told")) == ["No change"]

  expect trip_of(tab, "Novak") == "Hazel & 6th, Bus 4, 7:42"
  expect standing_of(tab, "Novak") == ["Same as today", "{told} A correction is due."]
  expect standing_of(tab, "Rahman") == ["Unserved", "{told} A correction is due."]
  expect standing_of(tab, "Becker") == ["No change"]

  expect notice_count(tab) == 12
  mark_as_sent(tab)
  expect standing_of(tab, "Rahman") == ["Unserved", "Last told: no bus."]
  expect standing_of(tab, "Novak") == ["No change", "Last told: Bus 4 from Hazel & 6th at 7:42."]
}
