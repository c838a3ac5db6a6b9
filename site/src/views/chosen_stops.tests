import test_tabs { BrowserTab, css, open_tab }
import ../steps {
  accept, choose_stop, confirm_start_over, mark_as_sent, notice_count, notice_for, notified,
  open_entry, remove_guard, table_rows, trip_of,
}

with test_tabs

fn chosen(tab: BrowserTab) -> List<Text> {
  tab.click("Stop lists")
  table_rows(tab, ".chosen-stops")
}

// Who's marked on the drivers' lists, and then in the spreadsheet.
fn marked(tab: BrowserTab) -> (List<Text>, List<Text>) {
  tab.click("Stop lists")
  tab.click("Download CSV")
  riders =
    tab.texts(css("td.riders")).flat_map(it => it.split(';').list().map(name => "{name.trim()}"))
  lines = (tab.downloads().last()?.text() else "").replace("\"", "").lines().map(it => "{it}")
  expect lines[0].ends_with(",Warning,Arranged")
  (riders.filter(it => it.contains("(")), lines[1..].filter(it => not it.ends_with(",")))
}

test "a choice that's in force is in the notice, the driver's list and the spreadsheet" {
  set_time_limit(120s)
  tab = open_tab("/")
  choose_stop(tab, "Torres", "Fir & 10th")
  expect notice_count(tab) == 1 and notice_for(tab, "Torres") == """
    To the Torres family, 937 Ginkgo St

    The morning trip for Seth is changing.
      Stop: Fir & 10th (was Ginkgo & 8th)
      Bus: Bus 3 (was Bus 4)
      Pickup: 7:42 a.m. (was 7:38 a.m.)
      Walk: 0.35 mi (was 0.25 mi)
    Cross only with the guard: Railway at 10th Ave.
    This stop is by arrangement with the transportation office.
    Please be at the stop five minutes early.

    Millbrook Elementary Transportation

    """
  expect tab.is_visible("This stop is by arrangement with the transportation office.")
  expect marked(tab)
    == (
      ["Seth Torres (by arrangement)"],
      ["Bus 3,7:42,Fir & 10th,0.35 mi,Seth Torres,Grade 3,937 Ginkgo St,,Yes"],
    )
  expect chosen(tab) == ["Torres | Fir & 10th | None | In force"]
  confirm_start_over(tab)
  expect tab.is_visible("No family has a chosen stop.") and marked(tab) == ([], [])
}

test "a choice that's on hold is listed with its reason, and marked nowhere" {
  set_time_limit(120s)
  tab = open_tab("/")
  choose_stop(tab, "Torres", "Fir & 10th")
  choose_stop(tab, "Rahman", "Hazel & 6th", agreed: "0.45 mi")
  expect notified(tab) == ["Rahman", "Torres"]
  mark_as_sent(tab)
  remove_guard(tab, "Railway at 10th Ave")
  expect notice_count(tab) == 1 and notice_for(tab, "Torres") == """
    To the Torres family, 937 Ginkgo St

    This replaces our earlier notice.
    The morning trip for Seth is changing.
      Stop: Ginkgo & 8th (was Fir & 10th)
      Bus: Bus 4 (was Bus 3)
      Pickup: 7:38 a.m. (was 7:42 a.m.)
      Walk: 0.25 mi (was 0.35 mi)
    Please be at the stop five minutes early.

    Millbrook Elementary Transportation

    """
  expect chosen(tab) == [
    "Rahman | Hazel & 6th | 0.45 mi | In force",
    "Torres | Fir & 10th | None | On hold: No safe walk within 0.40 mi",
  ]
  (listed, rows) = marked(tab)
  expect listed == ["Sana and Alma Rahman (by arrangement)"]
  expect rows.size == 2 and rows.all(it => it.contains(" Rahman,"))
  tab.resize(360, 740)
  expect not tab.overflows_horizontally(css("html"))
}

test "a family that chooses its own stop keeps it when a nearer one opens" {
  set_time_limit(120s)
  tab = open_tab("/")
  choose_stop(tab, "Jackson", "Birch & 8th")
  expect notice_count(tab) == 0
  accept(tab, "Cedar & 10th → Cedar & 8th")
  expect trip_of(tab, "Jackson") == "Birch & 8th, Bus 2, 7:36" and notice_count(tab) == 8
  tab.click("Stop lists")
  expect table_rows(tab, ".stop-list.bus-3").has("7:43 | Cedar & 8th | Nobody | 0")
}

test "a change warns that it closes a chosen stop, whatever its verdict, but not that it transfers one" {
  set_time_limit(120s)
  (move, warning) = ("Ivy & 9th → Ivy & 8th", "Puts the Torres family's chosen stop on hold")
  tab = open_tab("/")
  choose_stop(tab, "Torres", "Ivy & 9th", agreed: "0.45 mi")
  open_entry(tab, move)
  expect tab.texts(css(".heading .badge")) == [warning]
  tab.click("Accept")
  expect tab.texts(css(".heading .badge")) == [warning]
  tab.resize(360, 740)
  expect not tab.overflows_horizontally(css("html"))
  expect chosen(tab) == ["Torres | Ivy & 9th | 0.45 mi | On hold: The stop is closed"]
  expect marked(tab) == ([], []) and notified(tab) == ["Ortiz", "Quinn"]
  expect trip_of(tab, "Torres") == "Ginkgo & 8th, Bus 4, 7:38"

  open_entry(tab, move)
  tab.click("Decline")
  expect tab.texts(css(".heading .badge")) == [warning]
  expect trip_of(tab, "Torres") == "Ivy & 9th, Bus 4, 7:34"

  choose_stop(tab, "Torres", "Hazel & 11th", agreed: "0.55 mi")
  accept(tab, "Hazel & 11th")
  expect tab.texts(css(".heading .badge")) == []
  expect trip_of(tab, "Torres") == "Hazel & 11th, Bus 3, 7:38"
}
