// How the page says times, distances and names.
import ./rules/changes { Change }
import ./rules/choices { Arrangement, Status }
import ./rules/grid { Corner, Spot }
import ./rules/impact { Comparison, Measure, Relief, Warning }
import ./rules/plan { Bus }
import ./rules/record { PhoneCall, Standing }
import ./rules/timetable { Call }
import ./rules/town { Family }
import ./rules/walks { Walk, WalkRules }
import ./town/streets { corner_name }

// A lot is a twentieth of a mile.
const hundredths_per_lot = 5

pub fn miles(lots: Int) -> Text {
  hundredths = lots * hundredths_per_lot
  "{hundredths / 100}.{(hundredths % 100).zero_pad(2)} mi"
}

pub fn clock(minutes: Int) -> Text { "{minutes / 60}:{(minutes % 60).zero_pad(2)}" }

pub fn amount(measure: Measure, value: Int) -> Text {
  match measure {
    :walk => miles(value)
    :pickup => clock(value)
    :ride | :wait => "{value} min"
  }
}

pub fn growth(measure: Measure, by: Int) -> Text {
  if measure == :pickup {
    return "{by.abs()} min {if by < 0 { "earlier" } else { "later" }}"
  }

  "{if by < 0 { "−" } else { "+" }}{amount(measure, by.abs())}"
}

pub fn grade(number: Int) -> Text {
  if number == 0 { "Grade K" } else { "Grade {number}" }
}

pub fn bus_name(bus: Bus) -> Text { "Bus {bus.number}" }

pub fn children(count: Int) -> Text { count.with_noun("child", "children") }

pub fn call(it: Call) -> Text {
  "{bus_name(it.bus)} from {corner_name(it.corner)} at {clock(it.pickup)}"
}

pub fn list(items: [Text]) -> Text {
  if items.size <= 2 { return items.join(" and ") }
  "{items[..items.size - 1].join(", ")} and {items[items.size - 1]}"
}

pub fn first_names(family: Family) -> Text { list(family.children.map(child => child.name)) }

pub fn full_names(family: Family) -> Text { "{first_names(family)} {family.name}" }

pub fn why_unserved(rules: WalkRules) -> Text {
  "No stop is within a safe walk of {miles(rules.limit)}."
}

// An assigned walk uses no forbidden crossing, so each one that it does use has a guard.
pub fn guarded_crossings(walk: Walk) -> Text? {
  names = streets.crossings_along(walk.path).map(it => it.name())
  if names.is_empty() { none } else { names.join(", then ") }
}

pub fn where_to_cross(walk: Walk) -> Text? {
  "Cross only with the guard: {try guarded_crossings(walk)}."
}

pub fn where_not_to_cross(closed: [Spot]) -> List<Text> {
  streets.crossings_along(closed).map(it => "Do not cross: {it.name()} has no guard now.")
}

pub fn chosen_stop(arrangement: Arrangement) -> Text {
  chosen = corner_name(arrangement.choice.stop)
  :followed(to) = arrangement.status else return chosen
  "{corner_name(to)} (moved from {chosen})"
}

// Consent doesn't follow a stop, so a choice that has followed one says which corner it was for.
pub fn agreed_walk(arrangement: Arrangement) -> Text? {
  length = miles(try arrangement.choice.agreed)
  if arrangement.status is not :followed(_) { return length }
  "{length} to {corner_name(arrangement.choice.stop)}"
}

pub fn choice_status(status: Status) -> Text {
  match status {
    :kept | :followed(_) => "In force"
    :on_hold(:closed) => "On hold: The stop is closed"
    :on_hold(:too_far(permitted)) => "On hold: No safe walk within {miles(permitted)}"
  }
}

pub fn phone_call(it: PhoneCall) -> Text {
  names = streets.crossings_along(it.closed).map(crossing => crossing.name())
  walk = it.trip.walk
  [
    "{list(names)} {if names.size == 1 { "is" } else { "are" }} closed.",
    "The walk to {corner_name(walk.stop)} is now {miles(walk.lots())}.",
    where_to_cross(walk) else "It needs no guarded crossing.",
  ].join(" ")
}

pub fn last_told(it: Standing) -> Text {
  told = "Last told: {it.told.trip.map(trip => call(trip.call)) else "no bus"}."
  match it.due {
    none => told
    some(:correction) => "{told} A correction is due."
    some(:phone_call) => "{told} A call is due."
  }
}

fn children_who(count: Int, one_does: Str, many_do: Str) -> Text {
  count.with_noun("child {one_does}", "children {many_do}")
}

pub fn change_title(change: Change) -> Text {
  from = change.before.map(stop => corner_name(stop.corner)).join(" + ")
  to = corner_name(change.after?.corner else return from)
  if from.is_empty() {
    to
  } else if from == to or change.kind() == :merged {
    from
  } else {
    "{from} → {to}"
  }
}

pub fn change_buses(change: Change) -> Text {
  change.buses().map(bus_name).join(if change.kind() == :transferred { " → " } else { ", " })
}

pub fn change_detail(change: Change) -> Text {
  after = change.after
    else return "This stop closes, with no other within {changes.successor_blocks} blocks."
  match change.before {
    [] => "{bus_name(after.bus)} gets a new stop here."
    [was] if was.bus == after.bus =>
      "This stop of {bus_name(was.bus)} moves {direction(was.corner, after.corner)}."
    [was] => {
      move = if was.corner == after.corner {
        ""
      } else {
        ", and moves {direction(was.corner, after.corner)}"
      }

      "This stop passes from {bus_name(was.bus)} to {bus_name(after.bus)}{move}."
    }
    else => "These stops merge into one at {corner_name(after.corner)}, on {bus_name(after.bus)}."
  }
}

fn direction(from: Corner, to: Corner) -> Text {
  legs = [
    leg(to.street - from.street, "south", "north"),
    leg(to.avenue - from.avenue, "east", "west"),
  ]
  legs.filter_map(it => it).join(" and ")
}

fn leg(blocks: Int, forward: Str, backward: Str) -> Text? {
  if blocks == 0 { return none }
  "{blocks.abs().with_noun("block", "blocks")} {if blocks > 0 { forward } else { backward }}"
}

pub fn warning(it: Warning) -> Text {
  match it {
    :strands(count) => "{children_who(count, "loses", "lose")} the bus"
    :overloads(bus, excess) => "{bus_name(bus)} is overloaded by {excess}"
  }
}

pub fn broken_promise(count: Int) -> Text {
  "{children_who(count, "loses", "lose")} a bus that they were promised"
}

pub fn relief(it: Relief) -> Text {
  with_it = it.remaining.map(remaining => " (by {remaining} with it)") else ""
  "Without this change, {warning(:overloads(it.bus, it.excess))}{with_it}"
}

// Says what the stop lists and notices rest on, so that they aren't sent out too soon.
pub fn basis(accepted: Int, undecided: Int, has_new_rules: Bool) -> Text {
  rest = if undecided > 0 { ", and {undecided} still to decide" } else { "" }
  rules = if has_new_rules { " The walking rules have been edited." } else { "" }
  "{accepted.with_noun("change", "changes")} accepted{rest}.{rules}"
}

pub fn cost(comparison: Comparison) -> Text {
  farther = impact.tally(comparison.impacts(), :walk).more
  gained = impact.children_with(comparison.impacts(), :gained)
  var parts: List<Text> = [comparison.changed_calls().size.with_noun("family", "families")]
  if farther > 0 {
    parts.push("{children_who(farther, "walks", "walk")} farther")
  }

  if gained > 0 { parts.push("{children_who(gained, "gains", "gain")} a bus") }
  parts.join(" · ")
}

expect direction(grid.corner(3, 3), grid.corner(1, 4)) == "1 block south and 2 blocks west"
expect miles(1) == "0.05 mi" and miles(22) == "1.10 mi"
expect broken_promise(1) == "1 child loses a bus that they were promised"
expect clock(7 * 60 + 5) == "7:05"
