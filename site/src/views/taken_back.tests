import json
import random
import test_tabs { BrowserTab, css, open_tab }
import ../rules/changes { Change }
import ../rules/review { Review, Verdict }
import ../steps { accept, trip_of }
import ../town/millbrook { district }
import ../town/streets
import ../words

with test_tabs

const hazel = "Hazel & 4th"
const small_move = "Ivy & 9th → Ivy & 8th"

fn set_stop(tab: BrowserTab, street: Str, avenue: Str, bus: Str) {
  tab.click("Edit proposal")
  tab.type("Street", "{street} St")
  tab.type("Avenue", "{avenue} Ave")
  tab.click(bus)
}

fn named(tab: BrowserTab) -> List<Text> {
  tab.texts(css(".taken-back li")).map(it => {
    "{it.strip_prefix("No longer accepted: ") else panic("it says {it}")}"
  })
}

fn accepted(tab: BrowserTab) -> List<Text> {
  tab.click("Review")
  tab.texts(css(".change:has([data-verdict=accepted]) b"))
}

fn after_regrouping_hazel() -> BrowserTab {
  tab = open_tab("/")
  accept(tab, hazel)
  set_stop(tab, "Hazel", "6th", "No stop")
  tab
}

test "an edit nearby that takes back an accepted change names it, until it's undone" {
  set_time_limit(120s)
  tab = after_regrouping_hazel()
  expect tab.is_visible("No longer accepted: Hazel & 4th") and named(tab) == [hazel]
  tab.click("Undo")
  expect named(tab) == [] and trip_of(tab, "Rahman") == "Hazel & 4th, Bus 4, 7:39"
  set_stop(tab, "Alder", "10th", "No stop")
  expect named(tab) == [] and accepted(tab) == [hazel]
}

test "an edit of a change's own corner names it, if it was accepted" {
  set_time_limit(120s)
  was_accepted = each(true, false)
  tab = open_tab("/")
  if was_accepted { accept(tab, small_move) }
  set_stop(tab, "Ivy", "8th", "Bus 3")
  expect named(tab).join("") == if was_accepted { small_move } else { "" }
  expect trip_of(tab, "Ortiz") == "Ivy & 9th, Bus 4, 7:34"
}

fn saved_acceptances(tab: BrowserTab) -> List<Change> {
  text = tab.stored(:unsent, "bus-route-review") else panic("nothing is saved")
  json.decode<Review>(text).accepted(district)
}

fn all_accepted() -> Text {
  var review = Review { proposal: millbrook.proposal, rules: district.rules }
  review.verdicts = Map.of(review.changes(district), it => (it, Verdict.accepted))
  json.encode(review)
}

test "whatever she does in the editor, it names just the changes that are no longer accepted" {
  set_time_limit(120s)
  var rng = random.new(each(0..4))
  tab = open_tab("/")
  tab.click("Edit proposal")
  tab.store(:unsent, "bus-route-review", all_accepted())
  at_first = saved_acceptances(tab)
  corners = district.plan.corners() + millbrook.proposal.corners()
  for _ in 0..20 {
    step = if rng.chance(0.5) { "Undo" } else { "Redo" }
    if not tab.is_disabled(step) and rng.chance(0.7) {
      tab.click(step)
    } else {
      corner = corners[rng.below(corners.size)]
      bus = if rng.chance(0.5) { "No stop" } else { "Bus {rng.between(1, 4)}" }
      set_stop(tab, streets.street_names[corner.street], streets.avenue_name(corner.avenue), bus)
    }

    now = saved_acceptances(tab)
    lost = at_first.filter(it => not now.has(it))
    expect named(tab).sorted() == lost.map(words.change_title).sorted()
  }
}
