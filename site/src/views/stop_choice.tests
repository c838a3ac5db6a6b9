import test_tabs { BrowserTab, css, in_row, open_tab }
import ../fixtures { all_accepted, small_move, stop_at_every_corner }
import ../rules/plan { Plan, stop }
import ../rules/walks { WalkRules }
import ../steps {
  accept, choose_stop, confirm_start_over, look_up, map_loads, notice_count, notified, open_entry,
  open_with, post_guard, remove_guard, table_rows, trip_of,
}

with test_tabs

const creek_move = "Cedar & 10th → Cedar & 8th"

fn offered(tab: BrowserTab, name: Str) -> List<Text> {
  look_up(tab, name)
  tab.click("Choose a stop")
  table_rows(tab, ".stop-chooser")
}

fn shown_choice(tab: BrowserTab) -> List<Text> { tab.texts(css(".chosen-stop")) }

test "a family is offered every stop within a mile, and the far ones need consent" {
  tab = open_tab("/")
  expect offered(tab, "Torres") == [
    "Ginkgo & 8th | Bus 4 | 7:38 | 0.25 mi | None | 20 of 24 seats | Choose",
    "Fir & 10th | Bus 3 | 7:42 | 0.35 mi | Railway at 10th Ave | 20 of 28 seats | Choose",
    "Ivy & 9th | Bus 4 | 7:34 | 0.45 mi | None | 20 of 24 seats | The parent agrees to walk 0.45 mi Choose",
    "Hazel & 11th | Bus 4 | 7:30 | 0.55 mi | None | 20 of 24 seats | The parent agrees to walk 0.55 mi Choose",
    "Hazel & 6th | Bus 4 | 7:42 | 0.85 mi | None | 20 of 24 seats | The parent agrees to walk 0.85 mi Choose",
    "Elm & 8th | Bus 3 | 7:46 | 0.95 mi | Railway at 10th Ave | 20 of 28 seats | The parent agrees to walk 0.95 mi Choose",
  ]

  // Consent to one walk is no consent to another, and isn't kept once she cancels.
  tab.click("The parent agrees to walk 0.55 mi")
  expect tab.is_disabled("Choose Ivy & 9th") and not tab.is_disabled("Choose Hazel & 11th")
  tab.click("Cancel")
  tab.click("Choose a stop")
  expect tab.is_disabled("Choose Hazel & 11th")
  expect tab.stored(:unsent, "bus-route-review") is none
}

test "a choice counts on every revised map, and is saved, removed and undone" {
  set_time_limit(120s)
  tab = open_tab("/")
  choose_stop(tab, "Torres", "Fir & 10th")
  expect shown_choice(tab) == ["Chosen stop: Fir & 10th In force"]
  expect map_loads(tab, "after") == ["27/28", "18/24", "20/28", "19/24"]
  tab.reload()
  expect tab.texts(css(".heading .badge")) == ["5 children lose the bus"]
  open_entry(tab, small_move)
  expect ["before", "after"].all(
    side => map_loads(tab, side) == ["27/28", "18/24", "20/28", "19/24"]
  )
  tab.click("Edit proposal")
  expect tab.texts(css(".loads li > span")) == ["25/28", "12/24", "21/28", "24/24"]
  expect notified(tab) == ["Torres"]

  look_up(tab, "Torres")
  expect map_loads(tab, "before") == ["27/28", "18/24", "19/28", "20/24"]
  expect map_loads(tab, "after") == ["27/28", "18/24", "20/28", "19/24"]
  tab.click("Use the nearest stop")
  expect notice_count(tab) == 0 and shown_choice(tab) == []
  expect not tab.is_visible("Use the nearest stop") and tab.is_focused("Choose a stop")
  tab.click("Undo")
  expect notice_count(tab) == 1 and shown_choice(tab) == ["Chosen stop: Fir & 10th In force"]
  confirm_start_over(tab)
  expect trip_of(tab, "Torres") == "Ginkgo & 8th, Bus 4, 7:38" and shown_choice(tab) == []
}

test "a family that would lose the bus can agree to walk farther, and stays if that's declined" {
  set_time_limit(120s)
  tab = open_tab("/")
  accept(tab, creek_move)
  expect trip_of(tab, "Patel") == "Unserved"
  expect offered(tab, "Patel") == [
    "Alder & 10th | Bus 3 | 7:38 | 0.65 mi | None | 16 of 28 seats | The parent agrees to walk 0.65 mi Choose",
  ]
  expect tab.is_disabled("Choose Alder & 10th")
    and not tab.is_checked("The parent agrees to walk 0.65 mi")
  tab.click("The parent agrees to walk 0.65 mi")
  tab.click("Choose Alder & 10th")
  expect tab.texts(css(".heading .badge")) == ["4 children lose the bus"]
  expect map_loads(tab, "after")[2] == "16/28"

  open_entry(tab, creek_move)
  tab.click("Decline")
  expect trip_of(tab, "Patel") == "Alder & 10th, Bus 3, 7:35" and notified(tab) == ["Patel"]
}

test "a lower limit holds a choice that has no consent, until it's raised again" {
  set_time_limit(120s)
  tab = open_tab("/")
  choose_stop(tab, "Torres", "Fir & 10th")
  choose_stop(tab, "Rahman", "Hazel & 6th", agreed: "0.45 mi")
  tab.click("Edit proposal")
  tab.type("Longest walk", "0.30 mi")
  expect trip_of(tab, "Rahman") == "Hazel & 6th, Bus 4, 7:42"
  expect shown_choice(tab) == ["Chosen stop: Hazel & 6th, with an agreed walk of 0.45 mi In force"]
  expect trip_of(tab, "Torres") == "Ginkgo & 8th, Bus 4, 7:38"
  expect shown_choice(tab) == ["Chosen stop: Fir & 10th On hold: No safe walk within 0.30 mi"]
  tab.click("Edit proposal")
  tab.type("Longest walk", "0.40 mi")
  expect trip_of(tab, "Torres") == "Fir & 10th, Bus 3, 7:42"
}

test "consent goes with the choice that it was given for" {
  set_time_limit(120s)
  tab = open_tab("/")
  choose_stop(tab, "Torres", "Elm & 8th", agreed: "0.95 mi")
  choose_stop(tab, "Torres", "Fir & 10th")
  expect shown_choice(tab) == ["Chosen stop: Fir & 10th In force"]
  tab.click("Choose a stop")
  expect tab.is_disabled("Choose Elm & 8th")
}

test "an overload is flagged, but allowed" {
  tab = open_tab("/")
  expect offered(tab, "Rahman").last()
    == "Fir & 4th | Bus 1 | 7:51 | 0.85 mi | Railway at 6th Ave | 29 of 28 seats Overloaded by 1 | The parent agrees to walk 0.85 mi Choose"
  expect tab.count(css(".stop-chooser .danger")) == 1
  tab.click("The parent agrees to walk 0.85 mi")
  tab.click("Choose Fir & 4th")
  expect tab.texts(css(".heading .badge")) == ["Bus 1 is overloaded by 1"]
}

test "a tick is taken back if another tab alters the walk that it was for" {
  set_time_limit(120s)
  (first, second) = (open_tab("/"), open_tab("/"))
  post_guard(second, "Railway at 5th Ave")
  _ = offered(first, "Rahman")
  first.click(in_row("Fir & 4th", "The parent agrees to walk 0.45 mi"))
  expect not first.is_disabled("Choose Fir & 4th")
  remove_guard(second, "Railway at 5th Ave")
  expect first.is_disabled("Choose Fir & 4th")
    and not first.is_checked("The parent agrees to walk 0.85 mi")
}

test "a stop is chosen only under what's accepted, but any doorstep shows the choice" {
  tab = open_tab("/")
  choose_stop(tab, "Torres", "Ivy & 9th", agreed: "0.45 mi")
  expect tab.is_visible("Choose a stop") and tab.is_visible("Use the nearest stop")
  open_entry(tab, "Whole proposal")
  expect shown_choice(tab)
    == ["Chosen stop: Ivy & 9th, with an agreed walk of 0.45 mi On hold: The stop is closed"]
  expect not tab.is_visible("Choose a stop") and not tab.is_visible("Use the nearest stop")
}

fn open_accepted(proposal: Plan) -> BrowserTab {
  open_with(all_accepted(proposal, WalkRules { forbidden: Set(), limit: 8 }))
}

test "with no stops, it says that none is on offer" {
  tab = open_accepted(Plan([]))
  _ = offered(tab, "Torres")
  expect tab.is_visible("No stop is within a safe walk of 1.00 mi.")
}

// Sullivan lives halfway along a block, which has 9 + 7 + 5 + 3 + 1 corners in reach of each end.
// The grid stops one row short of the last to the north.
test "with a stop at every corner, all those in reach are offered, and fit a phone" {
  set_time_limit(120s)
  tab = open_accepted(stop_at_every_corner)
  expect offered(tab, "Sullivan").size == 2 * (25 - 1)
  tab.resize(360, 740)
  expect not tab.overflows_horizontally(css(".stop-chooser"))
}
