// What every family can count on, whatever the routes and the choices.
import ./assigning { Assignment, wins_every_tie, wins_tie }
import ./changes { Destinations }
import ./choices { Choices }
import ./grid { Corner }
import ./plan { Bus, Plan, bell_time }
import ./service { Service }
import ./timetable
import ./town { District }
import ./walks { WalkRules, is_allowed }

// A family is on the list of just one stop, or else it's on the list of the unserved.
pub proof fn is_listed_once(service: Service, it: Assignment, a: Corner, b: Corner) {
  require service.assignments.has(it)
  claim service.unserved().has(it)
    != (any corner, _ in service.calls { service.boarding_at(corner).has(it) })
  claim if service.boarding_at(a).has(it) and service.boarding_at(b).has(it) { a == b }
}

// It's listed as unserved only if it has no trip. Otherwise its own bus's list has it, at its stop.
pub proof fn is_listed_rightly(service: Service, it: Assignment) {
  require service.assignments.has(it)
  claim service.unserved().has(it) == (it.trip is none)
  claim if it.trip is some(trip) {
    service.boarding_at(trip.call.corner).has(it)
      and every bus: Bus { service.route(bus).has(trip.call) == (bus == trip.call.bus) }
  }
}

// The harm that matters most, said without the search's own definitions.
pub proof fn nobody_is_sent_into_danger(
  district: District,
  plan: Plan,
  rules: WalkRules,
  choices: Choices,
  destinations: Destinations,
) {
  claim every it in Service(district, plan, rules, choices, destinations).assignments {
    every crossing in rules.forbidden {
      if it.trip is some(trip) { not trip.walk.path.has(crossing) }
    }
  }
}

// A walk is over the limit only if that family's parent agreed to one as long, to that very stop.
pub proof fn nobody_walks_too_far(
  district: District,
  plan: Plan,
  rules: WalkRules,
  choices: Choices,
  destinations: Destinations,
) {
  claim every it in Service(district, plan, rules, choices, destinations).assignments {
    if it.trip is some(trip) and trip.walk.path.size - 1 > rules.limit {
      choices.get(it.family.name) is some(choice)
        and choice.stop == trip.call.corner
        and choice.agreed is some(lots)
        and trip.walk.path.size - 1 <= lots
    }
  }
}

// Nobody is left waiting for a bus that the plan doesn't send to their corner.
pub proof fn the_bus_comes(
  district: District,
  plan: Plan,
  rules: WalkRules,
  choices: Choices,
  destinations: Destinations,
) {
  claim every it in Service(district, plan, rules, choices, destinations).assignments {
    if it.trip is some(trip) {
      trip.walk.path.last() == trip.call.corner.spot()
        and plan.stops.get(trip.call.corner) == trip.call.bus
    }
  }
}

// No family is told of a pickup that's after its bus has reached school, or after the bell.
pub proof fn the_bus_is_in_time(
  district: District,
  plan: Plan,
  rules: WalkRules,
  choices: Choices,
  destinations: Destinations,
) {
  claim every it in Service(district, plan, rules, choices, destinations).assignments {
    if it.trip is some(trip) { trip.call.pickup < trip.call.bus.arrival() < bell_time }
  }

  calls = timetable.calls(plan, district.school)
  prove every call in calls.values() { call.pickup < call.bus.arrival() }
  prove every it in Service(district, plan, rules, choices, destinations).assignments {
    if it.trip is some(trip) { calls.values().has(trip.call) }
  }
}

// The order in which a plan was put together has no effect on anyone's trip.
pub proof fn same_service(
  district: District,
  a: Plan,
  b: Plan,
  rules: WalkRules,
  choices: Choices,
  destinations: Destinations,
) {
  require a.agrees_with(b)
  claim identical(
    Service(district, a, rules, choices, destinations),
    Service(district, b, rules, choices, destinations),
  )

  plan.same_corners(a, b)
  timetable.same_calls(a, b, district.school)
}

// Under today's walking rules, a family with no choice whose stop stays open keeps it, unless it
// gets a nearer one.
pub proof fn nobody_is_moved_for_nothing(
  district: District,
  plan: Plan,
  rules: WalkRules,
  choices: Choices,
  destinations: Destinations,
  at: Int,
) {
  require rules == district.rules and 0 <= at < district.families.size
  require not choices.has(district.families[at].name)

  spec was = Service(district, district.plan, district.rules).assignments[at]
  spec now = Service(district, plan, rules, choices, destinations).assignments[at]
  claim if was.trip is some(usual) and plan.stops.has(usual.call.corner) {
    now.trip is some(trip)
      and (trip.call.corner == usual.call.corner or trip.walk.path.size < usual.walk.path.size)
  }

  door = district.families[at].door
  prove was.family.door == door and now.family.door == door
  if was.trip is some(usual) and plan.stops.has(usual.call.corner) {
    prove is_allowed(usual.walk.path, door, usual.call.corner, rules)
    prove plan.corners().has(usual.call.corner)
    prove district.plan.stops.has(usual.call.corner) by {
      the_bus_comes(district, district.plan, district.rules, Map(), Map())
    }

    if now.trip is some(trip) {
      prove is_allowed(trip.walk.path, door, trip.call.corner, district.rules)
      prove trip.walk.path.size <= usual.walk.path.size
      prove wins_every_tie(now, plan.corners(), district.plan, rules)
      prove wins_every_tie(was, district.plan.corners(), district.plan, district.rules)
      if trip.walk.path.size == usual.walk.path.size {
        prove wins_tie(trip.call.corner, usual.call.corner, district.plan)
        prove district.plan.corners().has(trip.call.corner)
        prove wins_tie(usual.call.corner, trip.call.corner, district.plan)
      }
    }
  }
}

// Today's stops and walking rules give today's stop, bus and time. Rules that were edited and put
// back count as today's, though their Set is then in another order.
pub proof fn same_call(
  district: District,
  plan: Plan,
  rules: WalkRules,
  choices: Choices,
  destinations: Destinations,
  at: Int,
) {
  require plan.agrees_with(district.plan) and rules == district.rules
  require 0 <= at < district.families.size and not choices.has(district.families[at].name)

  spec was = Service(district, district.plan, district.rules).assignments[at]
  spec now = Service(district, plan, rules, choices, destinations).assignments[at]
  claim now.trip?.call == was.trip?.call

  timetable.same_calls(plan, district.plan, district.school)
  nobody_is_moved_for_nothing(district, plan, rules, choices, destinations, at)
  the_bus_comes(district, plan, rules, choices, destinations)
  door = district.families[at].door
  prove was.family.door == door and now.family.door == door
  if now.trip is some(trip) {
    prove district.plan.corners().has(trip.call.corner)
    prove is_allowed(trip.walk.path, door, trip.call.corner, district.rules)
    prove was.trip is some(usual) and usual.walk.path.size <= trip.walk.path.size
  }
}
