import random
import test_tabs { BrowserTab, css, open_tab }
import ./fixtures { all_accepted, small_move, undecided }
import ./steps {
  accept, accepted_titles, confirm_start_over, look_up, notice_count, set_stop, store_review,
  stored_review, trip_of,
}
import ./town/millbrook { district }
import ./town/streets
import ./words

with test_tabs

const hazel = "Hazel & 4th"

fn named(tab: BrowserTab) -> List<Text> {
  tab.texts(css(".no-longer-accepted li")).map(it => {
    "{it.strip_prefix("No longer accepted: ") else panic("it says {it}")}"
  })
}

fn after_regrouping_hazel() -> BrowserTab {
  tab = open_tab("/")
  accept(tab, hazel)
  set_stop(tab, "Hazel", "6th", "No stop")
  tab
}

test "an edit nearby that regroups an accepted change names it, until it's undone" {
  set_time_limit(120s)
  tab = after_regrouping_hazel()
  expect tab.is_visible("No longer accepted: Hazel & 4th") and named(tab) == [hazel]
  tab.click("Undo")
  expect named(tab) == [] and trip_of(tab, "Rahman") == "Hazel & 4th, Bus 4, 7:39"
  set_stop(tab, "Alder", "10th", "No stop")
  expect named(tab) == [] and accepted_titles(tab) == [hazel]
}

test "an edit of a change's own corner names it, if it was accepted" {
  set_time_limit(120s)
  was_accepted = each(true, false)
  tab = open_tab("/")
  if was_accepted { accept(tab, small_move) }
  set_stop(tab, "Ivy", "8th", "Bus 3")
  expect named(tab).join("") == if was_accepted { small_move } else { "" }
  expect trip_of(tab, "Ortiz") == "Ivy & 9th, Bus 4, 7:34"
}

test "one edit can name two changes, and both go when she searches" {
  set_time_limit(120s)
  (merger, transfer) = ("Cedar & 1st + Cedar & 3rd", "Cedar & 4th")
  tab = open_tab("/")
  accept(tab, merger)
  expect tab.is_visible("These stops merge into one at Cedar & 2nd, on Bus 1.")
  accept(tab, transfer)
  set_stop(tab, "Cedar", "4th", "No stop")
  expect named(tab) == [merger, transfer] and notice_count(tab) == 0
  look_up(tab, "Yang")
  expect named(tab) == [] and tab.is_visible("0 of 7 decided")
  expect tab.texts(css(".change b")).has("Cedar & 1st + Cedar & 3rd + Cedar & 4th")
}

test "the names stay through other edits, until she dismisses them or leaves the editor" {
  set_time_limit(120s)
  tab = open_tab("/")
  accept(tab, hazel)
  accept(tab, small_move)
  set_stop(tab, "Hazel", "6th", "No stop")
  tab.type("Longest walk", "0.30 mi")
  set_stop(tab, "Ivy", "8th", "Bus 3")
  expect named(tab) == [hazel, small_move]
  tab.click(each("Dismiss", "Stop lists"))
  expect named(tab) == []
  set_stop(tab, "Alder", "10th", "No stop")
  expect named(tab) == []
}

test "a drag names what's no longer accepted, and the message is in view on a phone" {
  set_time_limit(120s)
  tab = open_tab("/")
  tab.resize(360, 740)
  accept(tab, "Cedar & 10th → Cedar & 8th")
  tab.click("Edit proposal")
  tab.drag(css(".stop[data-tip^='Cedar & 8th']"), css(".home[data-family=Gallagher]"))
  expect named(tab) == ["Cedar & 10th → Cedar & 8th"]
  box = tab.bounding_box(css(".no-longer-accepted"))
  expect box.y >= 0.0 and box.y + box.height <= 740.0
  expect not tab.overflows_horizontally(css("html"))
}

test "redoing an edit names the change on any screen, but undoing a verdict names nothing" {
  set_time_limit(120s)
  tab = after_regrouping_hazel()
  tab.click("Undo")
  tab.click("Undo")
  expect named(tab) == [] and accepted_titles(tab) == []
  tab.click("Redo")
  tab.click("Redo")
  expect named(tab) == [hazel]
}

test "starting over names no more" {
  set_time_limit(120s)
  tab = open_tab("/")
  accept(tab, hazel)
  set_stop(tab, "Alder", "10th", "No stop")
  confirm_start_over(tab)
  expect named(tab) == []
}

test "starting over leaves the names that are there, whatever it hadn't heard of" {
  set_time_limit(120s)
  tab = after_regrouping_hazel()
  if each(true, false) { store_review(tab, all_accepted(), is_heard: false) }
  confirm_start_over(tab)
  expect named(tab) == [hazel]
  tab.click("Edit proposal")
  expect named(tab) == [hazel]
}

test "another tab's edit names nothing here, even if a refused Undo is what finds it" {
  set_time_limit(120s)
  is_heard = each(true, false)
  tab = open_tab("/")
  accept(tab, hazel)
  store_review(tab, undecided(district.plan), is_heard: is_heard)
  if not is_heard { tab.click("Undo") }
  expect named(tab) == [] and tab.is_visible("0 of 0 decided")
}

test "an acceptance from another tab is named though unheard of, and ends the message for good" {
  set_time_limit(120s)
  tab = open_tab("/")
  tab.click("Edit proposal")
  store_review(tab, all_accepted(), is_heard: false)
  set_stop(tab, "Ivy", "8th", "Bus 3")
  expect named(tab) == [small_move]
  store_review(tab, all_accepted())
  expect named(tab) == []
  store_review(tab, undecided())
  expect named(tab) == []
}

test "whatever she does in the editor, it names just the changes that are no longer accepted" {
  set_time_limit(120s)
  var rng = random.new(each(0..4))
  tab = open_tab("/")
  tab.click("Edit proposal")
  store_review(tab, all_accepted())
  at_first = stored_review(tab).accepted(district)
  corners = district.plan.corners() + millbrook.proposal.corners()
  for _ in 0..20 {
    step = if rng.chance(0.5) { "Undo" } else { "Redo" }
    if not tab.is_disabled(step) and rng.chance(0.7) {
      tab.click(step)
    } else {
      corner = corners[rng.below(corners.size)]
      bus = if rng.chance(0.5) { "No stop" } else { "Bus {rng.between(1, 4)}" }
      set_stop(tab, streets.street_names[corner.street], streets.avenue_name(corner.avenue), bus)
    }

    now = stored_review(tab).accepted(district)
    lost = at_first.filter(it => not now.has(it))
    expect named(tab).sorted() == lost.map(words.change_title).sorted()
  }
}
