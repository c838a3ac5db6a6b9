// What a plan means at each doorstep: who boards where, who's unserved, and how full each bus is.
import json { Json }
import ./changes { Destinations }
import ./choices { Arrangement, Choice, Choices, Hold, is_in_force }
import ./grid { Corner, Spot }
import ./plan { Bus, Plan, bell_time }
import ./timetable { Call }
import ./walks {
  Signposts, Walk, WalkRules, is_allowed, is_first_of_equals, is_shortest, is_shortest_to, rank,
}

// Kindergarten is grade 0.
pub data Child { name: Text, grade: Int }
pub data Family { name: Text, address: Text, door: Spot, children: List<Child> }

// `plan` and `rules` are the ones in force today.
pub data District { school: Corner, families: List<Family>, plan: Plan, rules: WalkRules }

pub data Trip { walk: Walk, call: Call }
pub Trip is Json

// Brothers and sisters travel together. A family that has no trip is unserved.
pub data Assignment { family: Family, trip: Trip?, arrangement: Arrangement? = none }

pub type Service {
  pub readonly rules: WalkRules,
  pub readonly calls: Map<Corner, Call>,
  pub readonly assignments: List<Assignment>,
}
  claim every corner, call in @calls { call.corner == corner }
  claim every assignment in @assignments { is_sound(assignment, @calls, @rules) }
  claim every assignment in @assignments { honors_choice(assignment, @calls, @rules) }

// The walk is an allowed one, and ends where that bus really calls at that time.
spec fn is_sound(assignment: Assignment, calls: Map<Corner, Call>, rules: WalkRules) -> Bool {
  trip = assignment.trip else return true
  calls.get(trip.call.corner) == trip.call
    and if assignment.arrangement is some(it) and it.status == :kept {
      trip.call.corner == it.choice.stop
        and is_allowed(
          trip.walk.path,
          assignment.family.door,
          it.choice.stop,
          it.choice.walk_rules(rules),
        )
    } else {
      is_allowed(trip.walk.path, assignment.family.door, trip.call.corner, rules)
    }
}

// A choice is on hold only for a reason that's true. In force, it gets the shortest walk there is.
spec fn honors_choice(assignment: Assignment, calls: Map<Corner, Call>, rules: WalkRules) -> Bool {
  it = assignment.arrangement else return true
  (door, stop, own_rules) = (assignment.family.door, it.choice.stop, it.choice.walk_rules(rules))
  match it.status {
    :kept => assignment.trip is some(trip) and is_shortest_to(trip.walk, door, stop, own_rules)
    :followed(corner) => not calls.has(stop)
      and assignment.trip is some(trip)
      and trip.call.corner == corner
      and is_shortest_to(trip.walk, door, corner, rules)
    :on_hold(:closed) => not calls.has(stop)
    :on_hold(:too_far(permitted)) => calls.has(stop)
      and permitted == own_rules.limit
      and is_shortest_to(none, door, stop, own_rules)
  }
}

// A choice goes only to its own stop's destination, and is held as closed only if it can't.
spec fn follows_rightly(
  assignment: Assignment,
  calls: Map<Corner, Call>,
  rules: WalkRules,
  destinations: Destinations,
) -> Bool {
  it = assignment.arrangement else return true
  destination = destinations.get(it.choice.stop) else return it.status is not :followed(_)
  match it.status {
    :followed(corner) => corner == destination
    :on_hold(:closed) if calls.has(destination) =>
      is_shortest_to(none, assignment.family.door, destination, rules)
    else => true
  }
}

// A stop of today beats a new one. After that the more northerly wins, and then the more westerly.
pub spec fn wins_tie(corner: Corner, other: Corner, today: Plan) -> Bool {
  if today.stops.has(corner) == today.stops.has(other) {
    corner <= other
  } else {
    today.stops.has(corner)
  }
}

spec fn wins_every_tie(it: Assignment, stops: [Corner], today: Plan, rules: WalkRules) -> Bool {
  trip = it.trip else return true
  every other in stops {
    every path: List<Spot> {
      if is_allowed(path, it.family.door, other, rules) and path.size == trip.walk.path.size {
        wins_tie(trip.call.corner, other, today)
      }
    }
  }
}

// A choice whose stop isn't in `plan` follows it to its destination, if it has one.
pub fn Service.new(
  district: District,
  plan: Plan,
  rules: WalkRules,
  choices: Choices = Map(),
  destinations: Destinations = Map(),
) -> Service {
  claim never panics
  claim terminates
  claim identical(result.rules, rules)
  claim identical(result.calls, timetable.calls(plan, district.school))
  claim result.assignments.map(it => it.family) == district.families
  claim every it in result.assignments { it.arrangement?.choice == choices.get(it.family.name) }
  claim every it in result.assignments { follows_rightly(it, result.calls, rules, destinations) }

  // Nobody is left unserved while there's a stop that they may walk to, or sent past a nearer one
  // unless that was chosen.
  claim every it in result.assignments {
    is_in_force(it.arrangement) or is_shortest(it.trip?.walk, it.family.door, plan.corners(), rules)
  }

  claim every it in result.assignments {
    is_in_force(it.arrangement) or wins_every_tie(it, plan.corners(), district.plan, rules)
  }

  // A family's assignment follows from its own door and choice, and from nobody else's.
  spec posted = Signposts(in_tie_order(plan.corners(), district.plan), rules)
  claim every at, family in district.families {
    result.assignments[at] == arrange(
      choices.get(family.name),
      assign(family, posted, result.calls),
      result.calls,
      rules,
      destinations,
    )
  }

  // A choice that's on hold counts for nothing.
  claim every at, it in result.assignments {
    is_in_force(it.arrangement)
      or it.trip == assign(district.families[at], posted, result.calls).trip
  }

  calls = timetable.calls(plan, district.school)
  stops = in_tie_order(plan.corners(), district.plan)
  signs = Signposts(stops, rules)
  assignments = district.families.map(family => {
    arrange(choices.get(family.name), assign(family, signs, calls), calls, rules, destinations)
  })

  Service { rules, calls, assignments }
}

// Today's stops come first, so that nobody is sent to a new stop that's no nearer.
pub fn tie_key(corner: Corner, today: Plan) -> (Bool, Corner) {
  (not today.stops.has(corner), corner)
}

pub fn in_tie_order(corners: [Corner], today: Plan) -> List<Corner> {
  claim is_permutation(result, corners)
  claim every a in result {
    every b in result { rank(a, result) > rank(b, result) or wins_tie(a, b, today) }
  }

  corners.sorted_by(corner => tie_key(corner, today))
}

fn assign(family: Family, signs: Signposts, calls: Map<Corner, Call>) -> Assignment {
  proved require every corner in signs.stops { calls.get(corner)?.corner == corner }
  claim result.family == family and result.arrangement is none
  claim is_sound(result, calls, signs.rules)
  claim is_shortest(result.trip?.walk, family.door, signs.stops, signs.rules)
  claim if result.trip is some(trip) {
    trip.call.corner == trip.walk.stop
      and signs.stops.has(trip.walk.stop)
      and is_first_of_equals(trip.walk, family.door, signs.stops, signs.rules)
  }

  walk = signs.walk_from(family.door) else return Assignment { family, trip: none }
  call = calls.get(walk.stop) else panic("every stop has a call")
  Assignment { family, trip: Trip { walk, call } }
}

// `nearest` is what the family would have with no choice.
fn arrange(
  chosen: Choice?,
  nearest: Assignment,
  calls: Map<Corner, Call>,
  rules: WalkRules,
  destinations: Destinations,
) -> Assignment {
  claim is_in_force(result.arrangement) or result.trip == nearest.trip

  choice = chosen else return nearest
  keep(choice, nearest.family, calls, rules)
    else follow(choice, nearest.family, calls, rules, destinations)
    else hold(choice, nearest, calls, rules)
}

fn keep(choice: Choice, family: Family, calls: Map<Corner, Call>, rules: WalkRules) -> Assignment? {
  call = try calls.get(choice.stop)
  trip = Trip { call, walk: try walks.walk_to(choice.stop, family.door, choice.walk_rules(rules)) }
  Assignment { family, trip, arrangement: Arrangement { choice, status: :kept } }
}

// Only a stop that has closed is followed. Consent was for the walk to the old corner, so the walk
// to the new one has to be within the limit.
fn follow(
  choice: Choice,
  family: Family,
  calls: Map<Corner, Call>,
  rules: WalkRules,
  destinations: Destinations,
) -> Assignment? {
  if calls.has(choice.stop) { return none }
  corner = try destinations.get(choice.stop)
  trip = Trip { call: try calls.get(corner), walk: try walks.walk_to(corner, family.door, rules) }
  Assignment { family, trip, arrangement: Arrangement { choice, status: :followed(corner) } }
}

fn hold(
  choice: Choice,
  nearest: Assignment,
  calls: Map<Corner, Call>,
  rules: WalkRules,
) -> Assignment {
  reason: Hold = if calls.has(choice.stop) {
    :too_far(choice.walk_rules(rules).limit)
  } else {
    :closed
  }

  Assignment { ..nearest, arrangement: Arrangement { choice, status: :on_hold(reason) } }
}

pub fn Service.route(self, bus: Bus) -> List<Call> {
  @calls.values().filter(call => call.bus == bus)
}

pub fn Service.boarding_at(self, corner: Corner) -> List<Assignment> {
  @assignments.filter(it => it.trip is some(trip) and trip.call.corner == corner)
}

pub fn Service.unserved(self) -> List<Assignment> { @assignments.filter(it => it.trip is none) }

pub fn count_children(assignments: [Assignment]) -> Int {
  assignments.sum(it => it.family.children.size)
}

pub fn Service.load(self, bus: Bus) -> Int {
  claim result == @riders(bus)

  @assignments.sum(it => if it.trip?.call.bus == bus { it.family.children.size } else { 0 })
}

pub fn Service.overloaded(self) -> List<Bus> {
  claim every bus: Bus { result.has(bus) == (@riders(bus) > bus.seats) }

  Bus.all.filter(bus => @load(bus) > bus.seats)
}

pub spec fn Service.riders(self, bus: Bus) -> Int { @assignments.sum(it => seats_taken(it, bus)) }

spec fn seats_taken(assignment: Assignment, bus: Bus) -> Int {
  if assignment.trip is some(trip) and trip.call.bus == bus {
    assignment.family.children.size
  } else {
    0
  }
}

// A family is on the list of just one stop, or else it's on the list of the unserved.
pub proof fn is_listed_once(service: Service, it: Assignment, a: Corner, b: Corner) {
  require service.assignments.has(it)
  claim service.unserved().has(it)
    != (any corner, _ in service.calls { service.boarding_at(corner).has(it) })
  claim if service.boarding_at(a).has(it) and service.boarding_at(b).has(it) { a == b }
}

// It's listed as unserved only if it has no trip. Otherwise its own bus's list has it, at its stop.
pub proof fn is_listed_rightly(service: Service, it: Assignment) {
  require service.assignments.has(it)
  claim service.unserved().has(it) == (it.trip is none)
  claim if it.trip is some(trip) {
    service.boarding_at(trip.call.corner).has(it)
      and every bus: Bus { service.route(bus).has(trip.call) == (bus == trip.call.bus) }
  }
}

// The harm that matters most, said without the search's own definitions.
pub proof fn nobody_is_sent_into_danger(
  district: District,
  plan: Plan,
  rules: WalkRules,
  choices: Choices,
  destinations: Destinations,
) {
  claim every it in Service(district, plan, rules, choices, destinations).assignments {
    every crossing in rules.forbidden {
      if it.trip is some(trip) { not trip.walk.path.has(crossing) }
    }
  }
}

// A walk is over the limit only if that family's parent agreed to one as long, to that very stop.
pub proof fn nobody_walks_too_far(
  district: District,
  plan: Plan,
  rules: WalkRules,
  choices: Choices,
  destinations: Destinations,
) {
  claim every it in Service(district, plan, rules, choices, destinations).assignments {
    if it.trip is some(trip) and trip.walk.path.size - 1 > rules.limit {
      choices.get(it.family.name) is some(choice)
        and choice.stop == trip.call.corner
        and choice.agreed is some(lots)
        and trip.walk.path.size - 1 <= lots
    }
  }
}

// A family boards at its chosen stop whenever that's open within its permitted safe walk. If it's
// closed, the family boards at its destination whenever that's within the limit. Otherwise the
// choice is on hold, and the family has the trip that it would if nobody had a choice.
pub proof fn a_choice_is_kept_or_held(
  district: District,
  plan: Plan,
  rules: WalkRules,
  choices: Choices,
  destinations: Destinations,
  at: Int,
  choice: Choice,
) {
  require 0 <= at < district.families.size and choices.get(district.families[at].name) == choice

  spec it = Service(district, plan, rules, choices, destinations).assignments[at]
  spec unchosen = Service(district, plan, rules).assignments[at]
  spec (door, destination) = (district.families[at].door, destinations.get(choice.stop))
  spec can_be_kept = can_reach(choice.stop, door, plan, choice.walk_rules(rules))
  spec can_follow = not plan.stops.has(choice.stop) and can_reach(destination, door, plan, rules)
  claim if can_be_kept {
    it.arrangement?.status == :kept and it.trip?.call.corner == choice.stop
  } else if can_follow {
    it.arrangement?.status is some(:followed(to))
      and destination == to
      and it.trip?.call.corner == to
  } else {
    it.arrangement?.status is some(:on_hold(reason))
      and it.trip == unchosen.trip
      and (reason == :closed) == (not plan.stops.has(choice.stop))
  }

  service = Service(district, plan, rules, choices, destinations)
  prove it.family == district.families[at] and it.arrangement?.choice == choice
  prove unchosen.arrangement is none
  prove is_in_force(it.arrangement) or it.trip == unchosen.trip
  fate_of_a_choice(it, choice, service.calls, plan, rules, destinations)
}

// The same, of any assignment that meets a Service's claims.
proof fn fate_of_a_choice(
  it: Assignment,
  choice: Choice,
  calls: Map<Corner, Call>,
  plan: Plan,
  rules: WalkRules,
  destinations: Destinations,
) {
  require it.arrangement?.choice == choice and follows_rightly(it, calls, rules, destinations)
  require is_sound(it, calls, rules) and honors_choice(it, calls, rules)
  require every corner: Corner { calls.has(corner) == plan.stops.has(corner) }

  spec (door, destination) = (it.family.door, destinations.get(choice.stop))
  spec can_be_kept = can_reach(choice.stop, door, plan, choice.walk_rules(rules))
  spec can_follow = not plan.stops.has(choice.stop) and can_reach(destination, door, plan, rules)
  claim is_in_force(it.arrangement) == (can_be_kept or can_follow)
  claim if can_be_kept { it.trip?.call.corner == choice.stop }
  claim if can_follow { it.trip?.call.corner == destination }
  claim every to: Corner {
    (it.arrangement?.status == :followed(to)) == (can_follow and destination == to)
  }

  claim (it.arrangement?.status == :on_hold(:closed))
    == (not plan.stops.has(choice.stop) and not can_follow)
}

spec fn can_reach(stop: Corner?, door: Spot, plan: Plan, rules: WalkRules) -> Bool {
  corner = stop else return false
  plan.stops.has(corner) and any path: List<Spot> { is_allowed(path, door, corner, rules) }
}

// Whatever is chosen for the others, a family has the same stop, bus, time and walk.
pub proof fn a_choice_moves_nobody_else(
  district: District,
  plan: Plan,
  rules: WalkRules,
  one: Choices,
  other: Choices,
  destinations: Destinations,
  at: Int,
) {
  require 0 <= at < district.families.size
  require one.get(district.families[at].name) == other.get(district.families[at].name)
  claim Service(district, plan, rules, one, destinations).assignments[at]
    == Service(district, plan, rules, other, destinations).assignments[at]
}

// Nobody is left waiting for a bus that the plan doesn't send to their corner.
pub proof fn the_bus_comes(
  district: District,
  plan: Plan,
  rules: WalkRules,
  choices: Choices,
  destinations: Destinations,
) {
  claim every it in Service(district, plan, rules, choices, destinations).assignments {
    if it.trip is some(trip) {
      trip.walk.path.last() == trip.call.corner.spot()
        and plan.stops.get(trip.call.corner) == trip.call.bus
    }
  }
}

// No family is told of a pickup that's after its bus has reached school, or after the bell.
pub proof fn the_bus_is_in_time(
  district: District,
  plan: Plan,
  rules: WalkRules,
  choices: Choices,
  destinations: Destinations,
) {
  claim every it in Service(district, plan, rules, choices, destinations).assignments {
    if it.trip is some(trip) { trip.call.pickup < trip.call.bus.arrival() < bell_time }
  }

  calls = timetable.calls(plan, district.school)
  prove every call in calls.values() { call.pickup < call.bus.arrival() }
  prove every it in Service(district, plan, rules, choices, destinations).assignments {
    if it.trip is some(trip) { calls.values().has(trip.call) }
  }
}

// The order in which a plan was put together has no effect on anyone's trip.
pub proof fn same_service(
  district: District,
  a: Plan,
  b: Plan,
  rules: WalkRules,
  choices: Choices,
  destinations: Destinations,
) {
  require a.agrees_with(b)
  claim identical(
    Service(district, a, rules, choices, destinations),
    Service(district, b, rules, choices, destinations),
  )

  plan.same_corners(a, b)
  timetable.same_calls(a, b, district.school)
}

// Under today's walking rules, a family with no choice whose stop stays open keeps it, unless it
// gets a nearer one.
pub proof fn nobody_is_moved_for_nothing(
  district: District,
  plan: Plan,
  rules: WalkRules,
  choices: Choices,
  destinations: Destinations,
  at: Int,
) {
  require rules == district.rules and 0 <= at < district.families.size
  require not choices.has(district.families[at].name)

  spec was = Service(district, district.plan, district.rules).assignments[at]
  spec now = Service(district, plan, rules, choices, destinations).assignments[at]
  claim if was.trip is some(usual) and plan.stops.has(usual.call.corner) {
    now.trip is some(trip)
      and (trip.call.corner == usual.call.corner or trip.walk.path.size < usual.walk.path.size)
  }

  door = district.families[at].door
  prove was.family.door == door and now.family.door == door
  if was.trip is some(usual) and plan.stops.has(usual.call.corner) {
    prove is_allowed(usual.walk.path, door, usual.call.corner, rules)
    prove plan.corners().has(usual.call.corner)
    prove district.plan.stops.has(usual.call.corner) by {
      the_bus_comes(district, district.plan, district.rules, Map(), Map())
    }

    if now.trip is some(trip) {
      prove is_allowed(trip.walk.path, door, trip.call.corner, district.rules)
      prove trip.walk.path.size <= usual.walk.path.size
      prove wins_every_tie(now, plan.corners(), district.plan, rules)
      prove wins_every_tie(was, district.plan.corners(), district.plan, district.rules)
      if trip.walk.path.size == usual.walk.path.size {
        prove wins_tie(trip.call.corner, usual.call.corner, district.plan)
        prove district.plan.corners().has(trip.call.corner)
        prove wins_tie(usual.call.corner, trip.call.corner, district.plan)
      }
    }
  }
}

// Today's stops and walking rules give today's stop, bus and time. Rules that were edited and put
// back count as today's, though their Set is then in another order.
pub proof fn same_call(
  district: District,
  plan: Plan,
  rules: WalkRules,
  choices: Choices,
  destinations: Destinations,
  at: Int,
) {
  require plan.agrees_with(district.plan) and rules == district.rules
  require 0 <= at < district.families.size and not choices.has(district.families[at].name)

  spec was = Service(district, district.plan, district.rules).assignments[at]
  spec now = Service(district, plan, rules, choices, destinations).assignments[at]
  claim now.trip?.call == was.trip?.call

  timetable.same_calls(plan, district.plan, district.school)
  nobody_is_moved_for_nothing(district, plan, rules, choices, destinations, at)
  the_bus_comes(district, plan, rules, choices, destinations)
  door = district.families[at].door
  prove was.family.door == door and now.family.door == door
  if now.trip is some(trip) {
    prove district.plan.corners().has(trip.call.corner)
    prove is_allowed(trip.walk.path, door, trip.call.corner, district.rules)
    prove was.trip is some(usual) and usual.walk.path.size <= trip.walk.path.size
  }
}
