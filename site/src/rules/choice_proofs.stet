// What becomes of a choice on any routes, and that it moves no other family.
import ./arranging { follows_rightly, honors_choice }
import ./assigning { Assignment, is_sound }
import ./changes { Destinations }
import ./choices { Choice, Choices, is_in_force }
import ./grid { Corner, Spot }
import ./plan { Plan }
import ./service { Service }
import ./timetable { Call }
import ./town { District }
import ./walks { WalkRules, is_allowed }

// A family boards at its chosen stop whenever that's open within its permitted safe walk. If it's
// closed, the family boards at its destination whenever that's within the limit. Otherwise the
// choice is on hold, and the family has the trip that it would if nobody had a choice.
pub proof fn a_choice_is_kept_or_held(
  district: District,
  plan: Plan,
  rules: WalkRules,
  choices: Choices,
  destinations: Destinations,
  at: Int,
  choice: Choice,
) {
  require 0 <= at < district.families.size and choices.get(district.families[at].name) == choice

  spec it = Service(district, plan, rules, choices, destinations).assignments[at]
  spec unchosen = Service(district, plan, rules).assignments[at]
  spec (door, destination) = (district.families[at].door, destinations.get(choice.stop))
  spec can_be_kept = can_reach(choice.stop, door, plan, choice.walk_rules(rules))
  spec can_follow = not plan.stops.has(choice.stop) and can_reach(destination, door, plan, rules)
  claim if can_be_kept {
    it.arrangement?.status == :kept and it.trip?.call.corner == choice.stop
  } else if can_follow {
    it.arrangement?.status is some(:followed(to))
      and destination == to
      and it.trip?.call.corner == to
  } else {
    it.arrangement?.status is some(:on_hold(reason))
      and it.trip == unchosen.trip
      and (reason == :closed) == (not plan.stops.has(choice.stop))
  }

  service = Service(district, plan, rules, choices, destinations)
  prove is_in_force(it.arrangement) or it.trip == unchosen.trip
  fate_of_a_choice(it, choice, service.calls, plan, rules, destinations)
}

// The same, of any assignment that meets a Service's claims.
proof fn fate_of_a_choice(
  it: Assignment,
  choice: Choice,
  calls: Map<Corner, Call>,
  plan: Plan,
  rules: WalkRules,
  destinations: Destinations,
) {
  require it.arrangement?.choice == choice and follows_rightly(it, calls, rules, destinations)
  require is_sound(it, calls, rules) and honors_choice(it, calls, rules)
  require every corner: Corner { calls.has(corner) == plan.stops.has(corner) }

  spec (door, destination) = (it.family.door, destinations.get(choice.stop))
  spec can_be_kept = can_reach(choice.stop, door, plan, choice.walk_rules(rules))
  spec can_follow = not plan.stops.has(choice.stop) and can_reach(destination, door, plan, rules)
  claim is_in_force(it.arrangement) == (can_be_kept or can_follow)
  claim if can_be_kept { it.trip?.call.corner == choice.stop }
  claim if can_follow { it.trip?.call.corner == destination }
  claim every to: Corner {
    (it.arrangement?.status == :followed(to)) == (can_follow and destination == to)
  }

  claim (it.arrangement?.status == :on_hold(:closed))
    == (not plan.stops.has(choice.stop) and not can_follow)
}

spec fn can_reach(stop: Corner?, door: Spot, plan: Plan, rules: WalkRules) -> Bool {
  corner = stop else return false
  plan.stops.has(corner) and any path: List<Spot> { is_allowed(path, door, corner, rules) }
}

// Whatever is chosen for the others, a family has the same stop, bus, time and walk.
pub proof fn a_choice_moves_nobody_else(
  district: District,
  plan: Plan,
  rules: WalkRules,
  one: Choices,
  other: Choices,
  destinations: Destinations,
  at: Int,
) {
  require 0 <= at < district.families.size
  require one.get(district.families[at].name) == other.get(district.families[at].name)
  claim Service(district, plan, rules, one, destinations).assignments[at]
    == Service(district, plan, rules, other, destinations).assignments[at]
}
