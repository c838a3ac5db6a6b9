// Applies a family's choice of a stop, which is kept, follows its stop, or goes on hold.
import ./assigning { Assignment, Trip }
import ./changes { Destinations }
import ./choices { Arrangement, Choice, Hold, is_in_force }
import ./grid { Corner }
import ./timetable { Call }
import ./town { Family }
import ./walks { WalkRules, is_shortest_to }

// `nearest` is what the family would have with no choice.
pub fn arrange(
  chosen: Choice?,
  nearest: Assignment,
  calls: Map<Corner, Call>,
  rules: WalkRules,
  destinations: Destinations,
) -> Assignment {
  claim is_in_force(result.arrangement) or result.trip == nearest.trip

  choice = chosen else return nearest
  keep(choice, nearest.family, calls, rules)
    else follow(choice, nearest.family, calls, rules, destinations)
    else hold(choice, nearest, calls, rules)
}

fn keep(choice: Choice, family: Family, calls: Map<Corner, Call>, rules: WalkRules) -> Assignment? {
  call = try calls.get(choice.stop)
  trip = Trip { call, walk: try walks.walk_to(choice.stop, family.door, choice.walk_rules(rules)) }
  Assignment { family, trip, arrangement: Arrangement { choice, status: :kept } }
}

// Only a stop that has closed is followed. Consent was for the walk to the old corner, so the walk
// to the new one has to be within the limit.
fn follow(
  choice: Choice,
  family: Family,
  calls: Map<Corner, Call>,
  rules: WalkRules,
  destinations: Destinations,
) -> Assignment? {
  if calls.has(choice.stop) { return none }
  corner = try destinations.get(choice.stop)
  trip = Trip { call: try calls.get(corner), walk: try walks.walk_to(corner, family.door, rules) }
  Assignment { family, trip, arrangement: Arrangement { choice, status: :followed(corner) } }
}

fn hold(
  choice: Choice,
  nearest: Assignment,
  calls: Map<Corner, Call>,
  rules: WalkRules,
) -> Assignment {
  reason: Hold = if calls.has(choice.stop) {
    :too_far(choice.walk_rules(rules).limit)
  } else {
    :closed
  }

  Assignment { ..nearest, arrangement: Arrangement { choice, status: :on_hold(reason) } }
}

// A choice is on hold only for a reason that's true. In force, it gets the shortest walk there is.
pub spec fn honors_choice(
  assignment: Assignment,
  calls: Map<Corner, Call>,
  rules: WalkRules,
) -> Bool {
  it = assignment.arrangement else return true
  (door, stop, own_rules) = (assignment.family.door, it.choice.stop, it.choice.walk_rules(rules))
  match it.status {
    :kept => assignment.trip is some(trip) and is_shortest_to(trip.walk, door, stop, own_rules)
    :followed(corner) => not calls.has(stop)
      and assignment.trip is some(trip)
      and trip.call.corner == corner
      and is_shortest_to(trip.walk, door, corner, rules)
    :on_hold(:closed) => not calls.has(stop)
    :on_hold(:too_far(permitted)) => calls.has(stop)
      and permitted == own_rules.limit
      and is_shortest_to(none, door, stop, own_rules)
  }
}

// A choice goes only to its own stop's destination, and is held as closed only if it can't.
pub spec fn follows_rightly(
  assignment: Assignment,
  calls: Map<Corner, Call>,
  rules: WalkRules,
  destinations: Destinations,
) -> Bool {
  it = assignment.arrangement else return true
  destination = destinations.get(it.choice.stop) else return it.status is not :followed(_)
  match it.status {
    :followed(corner) => corner == destination
    :on_hold(:closed) if calls.has(destination) =>
      is_shortest_to(none, assignment.family.door, destination, rules)
    else => true
  }
}
