import test_tabs { BrowserTab, css, open_tab }
import ../fixtures { small_move }
import ../steps {
  accept, choose_stop, confirm_start_over, downloaded_sheet, look_up, map_loads, mark_as_sent,
  notice_count, notice_for, notified, open_entry, post_guard, remove_guard, set_stop, table_rows,
  trip_of,
}

with test_tabs

const alder_merger = "Alder & 6th + Birch & 5th"

fn chosen(tab: BrowserTab) -> List<Text> {
  tab.click("Stop lists")
  table_rows(tab, ".chosen-stops")
}

// The doorstep's line about a family's choice, and the length of its walk.
fn doorstep(tab: BrowserTab, name: Str) -> (Text, Text?) {
  look_up(tab, name)
  walk = tab.texts(css(".doorstep dd")).get(2).map(it => "{it.cut_text(" mi").0} mi")
  (tab.texts(css(".chosen-stop"))[0], walk)
}

fn hold_warnings(tab: BrowserTab, title: Str) -> List<Text> {
  tab.click("Review")
  open_entry(tab, title)
  tab.texts(css(".heading .hold"))
}

// Who's marked on the drivers' lists, and then in the spreadsheet.
fn marked(tab: BrowserTab) -> (List<Text>, List<Text>) {
  lines = downloaded_sheet(tab)
  riders =
    tab.texts(css("td.riders")).flat_map(it => it.split(';').list().map(name => "{name.trim()}"))
  expect lines[0].ends_with(",Warning,Arranged")
  (riders.filter(it => it.contains("(")), lines[1..].filter(it => not it.ends_with(",")))
}

test "a choice that's in force is in the notice, the driver's list and the spreadsheet" {
  set_time_limit(120s)
  tab = open_tab("/")
  choose_stop(tab, "Torres", "Fir & 10th")
  expect notice_count(tab) == 1 and notice_for(tab, "Torres") == """
    To the Torres family, 937 Ginkgo St

    The morning trip for Seth is changing.
      Stop: Fir & 10th (was Ginkgo & 8th)
      Bus: Bus 3 (was Bus 4)
      Pickup: 7:42 a.m. (was 7:38 a.m.)
      Walk: 0.35 mi (was 0.25 mi)
    Cross only with the guard: Railway at 10th Ave.
    This stop is by arrangement with the transportation office.
    Please be at the stop five minutes early.

    Millbrook Elementary Transportation

    """
  expect tab.is_visible("This stop is by arrangement with the transportation office.")
  expect marked(tab)
    == (
      ["Seth Torres (by arrangement)"],
      ["Bus 3,7:42,Fir & 10th,0.35 mi,Seth Torres,Grade 3,937 Ginkgo St,,Yes"],
    )
  expect chosen(tab) == ["Torres | Fir & 10th | None | In force"]
  confirm_start_over(tab)
  expect tab.is_visible("No family has a chosen stop.") and marked(tab) == ([], [])
}

test "a choice that's on hold is listed with its reason, and marked nowhere" {
  set_time_limit(120s)
  tab = open_tab("/")
  choose_stop(tab, "Torres", "Fir & 10th")
  choose_stop(tab, "Rahman", "Hazel & 6th", agreed: "0.45 mi")
  expect notified(tab) == ["Rahman", "Torres"]
  mark_as_sent(tab)
  remove_guard(tab, "Railway at 10th Ave")
  expect notice_count(tab) == 1 and notice_for(tab, "Torres") == """
    To the Torres family, 937 Ginkgo St

    This replaces our earlier notice.
    The morning trip for Seth is changing.
      Stop: Ginkgo & 8th (was Fir & 10th)
      Bus: Bus 4 (was Bus 3)
      Pickup: 7:38 a.m. (was 7:42 a.m.)
      Walk: 0.25 mi (was 0.35 mi)
    Do not cross: Railway at 10th Ave has no guard now.
    Please be at the stop five minutes early.

    Millbrook Elementary Transportation

    """
  expect chosen(tab) == [
    "Rahman | Hazel & 6th | 0.45 mi | In force",
    "Torres | Fir & 10th | None | On hold: No safe walk within 0.40 mi",
  ]
  (listed, rows) = marked(tab)
  expect listed == ["Sana and Alma Rahman (by arrangement)"]
  expect rows.size == 2 and rows.all(it => it.contains(" Rahman,"))
  tab.resize(360, 740)
  expect not tab.overflows_horizontally(css("html"))
}

test "a family that chooses its own stop keeps it when a nearer one opens" {
  set_time_limit(120s)
  tab = open_tab("/")
  choose_stop(tab, "Jackson", "Birch & 8th")
  expect notice_count(tab) == 0
  accept(tab, "Cedar & 10th → Cedar & 8th")
  expect trip_of(tab, "Jackson") == "Birch & 8th, Bus 2, 7:36" and notice_count(tab) == 8
  tab.click("Stop lists")
  expect table_rows(tab, ".stop-list.bus-3").has("7:43 | Cedar & 8th | Nobody | 0")
}

test "a change warns that it closes a chosen stop, whatever its verdict, but not that it transfers one" {
  set_time_limit(120s)
  warning = "Puts the Torres family's chosen stop on hold"
  tab = open_tab("/")
  choose_stop(tab, "Torres", "Ivy & 9th", agreed: "0.45 mi")
  open_entry(tab, small_move)
  expect tab.texts(css(".heading .badge")) == [warning]
  tab.click("Accept")
  expect tab.texts(css(".heading .badge")) == [warning]
  tab.resize(360, 740)
  expect not tab.overflows_horizontally(css("html"))
  expect chosen(tab) == ["Torres | Ivy & 9th | 0.45 mi | On hold: The stop is closed"]
  expect marked(tab) == ([], []) and notified(tab) == ["Ortiz", "Quinn"]
  expect trip_of(tab, "Torres") == "Ginkgo & 8th, Bus 4, 7:38"

  open_entry(tab, small_move)
  tab.click("Decline")
  expect tab.texts(css(".heading .badge")) == [warning]
  expect trip_of(tab, "Torres") == "Ivy & 9th, Bus 4, 7:34"

  choose_stop(tab, "Torres", "Hazel & 11th", agreed: "0.55 mi")
  accept(tab, "Hazel & 11th")
  expect tab.texts(css(".heading .badge")) == []
  expect trip_of(tab, "Torres") == "Hazel & 11th, Bus 3, 7:38"
}

test "a choice follows a merger, with the usual marks, and comes back when that's declined" {
  set_time_limit(120s)
  tab = open_tab("/")
  choose_stop(tab, "Becker", "Birch & 5th")
  expect hold_warnings(tab, alder_merger) == []
  tab.click("Accept")
  expect trip_of(tab, "Becker") == "Alder & 5th, Bus 2, 7:40"
  tab.reload()
  expect trip_of(tab, "Becker") == "Alder & 5th, Bus 2, 7:40"
  expect doorstep(tab, "Becker")
    == ("Chosen stop: Alder & 5th (moved from Birch & 5th) In force", "0.35 mi")
  expect chosen(tab) == ["Becker | Alder & 5th (moved from Birch & 5th) | None | In force"]
  (listed, rows) = marked(tab)
  expect listed.size == 1 and listed[0].ends_with(" Becker (by arrangement)")
  expect rows.size == 2 and rows.all(it => it.contains(" Becker,") and it.ends_with(",Yes"))
  notice = notice_for(tab, "Becker")
  expect notice.contains("Stop: Alder & 5th (was Birch & 5th)")
  expect notice.contains("Pickup: 7:40 a.m. (was 7:43 a.m.)")
  expect notice.contains("This stop is by arrangement with the transportation office.")

  expect hold_warnings(tab, alder_merger) == []
  tab.click("Decline")
  expect trip_of(tab, "Becker") == "Birch & 5th, Bus 2, 7:43" and notice_count(tab) == 0
  expect doorstep(tab, "Becker").0 == "Chosen stop: Birch & 5th In force"
  expect chosen(tab) == ["Becker | Birch & 5th | None | In force"]
}

test "a choice follows only on the routes that have the change, and can still be removed" {
  set_time_limit(120s)
  tab = open_tab("/")
  choose_stop(tab, "Becker", "Birch & 5th")
  whole: List<Text> = ["23/28", "14/24", "20/28", "overloaded 25/24"]
  open_entry(tab, "Whole proposal")
  expect map_loads(tab, "after") == whole
  tab.click("Edit proposal")
  expect tab.texts(css(".loads li > span")) == whole
  expect chosen(tab) == ["Becker | Birch & 5th | None | In force"]
  expect table_rows(tab, ".stop-list.bus-2")
    .any(it => it.starts_with("7:43 | Birch & 5th") and it.contains("Becker (by arrangement)"))

  tab.click("Review")
  accept(tab, alder_merger)
  accept(tab, "Cedar & 4th")
  look_up(tab, "Becker")
  expect map_loads(tab, "after")[..2] == ["overloaded 30/28", "15/24"]
  tab.click("Use the nearest stop")
  expect trip_of(tab, "Becker") == "Cedar & 4th, Bus 1, 7:37"
  expect map_loads(tab, "after")[0] == "overloaded 32/28"
}

test "undoing a move that a choice followed brings a correction" {
  set_time_limit(120s)
  tab = open_tab("/")
  choose_stop(tab, "Tanaka", "Ivy & 9th")
  accept(tab, small_move)
  expect trip_of(tab, "Tanaka") == "Ivy & 8th, Bus 4, 7:35"
    and doorstep(tab, "Tanaka").1 == "0.30 mi"
  expect notified(tab) == ["Ortiz", "Quinn", "Tanaka"]
  mark_as_sent(tab)
  tab.click("Undo")
  notice = notice_for(tab, "Tanaka")
  expect notice.contains("This replaces our earlier notice.")
  expect notice.contains("Stop: Ivy & 9th (was Ivy & 8th)")
  expect notice.contains("Pickup: 7:34 a.m. (was 7:35 a.m.)")
  expect notice.contains("This stop is by arrangement with the transportation office.")
}

test "a choice is held until the family may walk to the new corner, and then follows by itself" {
  set_time_limit(120s)
  move = "Cedar & 10th → Cedar & 8th"
  tab = open_tab("/")
  choose_stop(tab, "Gallagher", "Cedar & 10th")
  expect hold_warnings(tab, move) == ["Puts the Gallagher family's chosen stop on hold"]
  tab.click("Accept")
  expect doorstep(tab, "Gallagher").0 == "Chosen stop: Cedar & 10th On hold: The stop is closed"
  expect trip_of(tab, "Gallagher") == "Unserved"
  post_guard(tab, "Mill Creek at Cedar St")
  expect hold_warnings(tab, move) == []
  expect doorstep(tab, "Gallagher")
    == ("Chosen stop: Cedar & 8th (moved from Cedar & 10th) In force", "0.25 mi")
  expect trip_of(tab, "Gallagher") == "Cedar & 8th, Bus 3, 7:43"
}

test "a choice of a stop that a change created is held when that's declined" {
  set_time_limit(120s)
  merger = "Cedar & 1st + Cedar & 3rd"
  tab = open_tab("/")
  accept(tab, merger)
  choose_stop(tab, "Yang", "Cedar & 2nd")
  open_entry(tab, merger)
  tab.click("Decline")
  expect trip_of(tab, "Yang") == "Cedar & 1st, Bus 1, 7:35" and notice_count(tab) == 0
  expect chosen(tab) == ["Yang | Cedar & 2nd | None | On hold: The stop is closed"]
  expect marked(tab) == ([], [])
}

test "a choice of a stop that's removed outright is held" {
  set_time_limit(120s)
  tab = open_tab("/")
  choose_stop(tab, "Torres", "Fir & 10th")
  set_stop(tab, "Fir", "10th", "No stop")
  expect hold_warnings(tab, "Fir & 10th") == ["Puts the Torres family's chosen stop on hold"]
  tab.click("Accept")
  expect trip_of(tab, "Torres") == "Ginkgo & 8th, Bus 4, 7:38"
  expect chosen(tab) == ["Torres | Fir & 10th | None | On hold: The stop is closed"]
}

// The merged stops are 0.50 mi from Dang, which is over the limit, and 0.35 mi from Becker.
test "consent stays with the corner that it was given for" {
  set_time_limit(120s)
  merger = "Cedar & 1st + Cedar & 3rd"
  tab = open_tab("/")
  choose_stop(tab, "Dang", "Cedar & 3rd", agreed: "0.50 mi")
  choose_stop(tab, "Becker", "Alder & 6th", agreed: "0.55 mi")
  accept(tab, alder_merger)
  expect hold_warnings(tab, merger) == ["Puts the Dang family's chosen stop on hold"]
  tab.click("Accept")
  expect chosen(tab) == [
    "Becker | Alder & 5th (moved from Alder & 6th) | 0.55 mi to Alder & 6th | In force",
    "Dang | Cedar & 3rd | 0.50 mi | On hold: The stop is closed",
  ]
  tab.resize(360, 740)
  expect not tab.overflows_horizontally(css("html"))

  choose_stop(tab, "Dang", "Cedar & 2nd", agreed: "0.50 mi")
  expect chosen(tab)[1] == "Dang | Cedar & 2nd | 0.50 mi | In force"
  tab.click("Review")
  open_entry(tab, alder_merger)
  tab.click("Decline")
  expect chosen(tab)[0] == "Becker | Alder & 6th | 0.55 mi | In force"
}

test "a followed choice names the corner that its walk was agreed to" {
  set_time_limit(120s)
  tab = open_tab("/")
  choose_stop(tab, "Lopez", "Ivy & 9th", agreed: "0.55 mi")
  accept(tab, small_move)
  look_up(tab, "Lopez")
  expect tab.texts(css(".chosen-stop")) == [
    "Chosen stop: Ivy & 8th (moved from Ivy & 9th), with an agreed walk of 0.55 mi to Ivy & 9th In force",
  ]
  expect chosen(tab)
    == ["Lopez | Ivy & 8th (moved from Ivy & 9th) | 0.55 mi to Ivy & 9th | In force"]

  tab.click("Review")
  open_entry(tab, small_move)
  tab.click("Decline")
  look_up(tab, "Lopez")
  expect tab.texts(css(".chosen-stop"))
    == ["Chosen stop: Ivy & 9th, with an agreed walk of 0.55 mi In force"]
  expect chosen(tab) == ["Lopez | Ivy & 9th | 0.55 mi | In force"]
}
