// What a plan means at each doorstep: who boards where, who's unserved, and how full each bus is.
import ./grid { Corner, Spot }
import ./plan { Bus, Plan, bell_time }
import ./timetable { Call }
import ./walks { Signposts, Walk, WalkRules, is_allowed, is_shortest }

// Kindergarten is grade 0.
pub data Child { name: Text, grade: Int }
pub data Family { name: Text, address: Text, door: Spot, children: List<Child> }

// `plan` and `rules` are the ones in force today.
pub data District { school: Corner, families: List<Family>, plan: Plan, rules: WalkRules }

pub data Trip { walk: Walk, call: Call }

// Brothers and sisters travel together. A family that has no trip is unserved.
pub data Assignment { family: Family, trip: Trip? }

pub type Service {
  pub readonly rules: WalkRules,
  pub readonly calls: Map<Corner, Call>,
  pub readonly assignments: List<Assignment>,
}
  claim every assignment in @assignments { is_sound(assignment, @calls, @rules) }

// The walk is an allowed one, and ends where that bus really calls at that time.
spec fn is_sound(assignment: Assignment, calls: Map<Corner, Call>, rules: WalkRules) -> Bool {
  trip = assignment.trip else return true
  calls.get(trip.call.corner) == trip.call
    and is_allowed(trip.walk.path, assignment.family.door, trip.call.corner, rules)
}

pub fn Service.new(district: District, plan: Plan, rules: WalkRules) -> Service {
  claim identical(result.rules, rules)
  claim identical(result.calls, timetable.calls(plan, district.school))
  claim result.assignments.map(it => it.family) == district.families

  // Nobody is sent past a nearer stop, or left unserved while there's one that they may walk to.
  claim every it in result.assignments {
    is_shortest(it.trip?.walk, it.family.door, plan.corners(), rules)
  }

  calls = timetable.calls(plan, district.school)

  // Today's stops come first, so that nobody is sent to a new stop that's no nearer.
  stops = plan.corners().sorted_by(corner => not district.plan.stops.has(corner))
  signs = Signposts(stops, rules)
  assignments = district.families.map(family => assign(family, signs, calls))
  Service { rules, calls, assignments }
}

fn assign(family: Family, signs: Signposts, calls: Map<Corner, Call>) -> Assignment {
  proved require every corner in signs.stops { calls.get(corner)?.corner == corner }
  claim result.family == family and is_sound(result, calls, signs.rules)
  claim is_shortest(result.trip?.walk, family.door, signs.stops, signs.rules)

  walk = signs.walk_from(family.door) else return Assignment { family, trip: none }
  call = calls.get(walk.stop) else panic("every stop has a call")
  Assignment { family, trip: Trip { walk, call } }
}

pub fn Service.route(self, bus: Bus) -> List<Call> {
  @calls.values().filter(call => call.bus == bus)
}

pub fn Service.boarding_at(self, corner: Corner) -> List<Assignment> {
  @assignments.filter(it => it.trip is some(trip) and trip.call.corner == corner)
}

pub fn Service.unserved(self) -> List<Assignment> { @assignments.filter(it => it.trip is none) }

pub fn count_children(assignments: [Assignment]) -> Int {
  assignments.sum(it => it.family.children.size)
}

pub fn Service.load(self, bus: Bus) -> Int {
  claim result == @riders(bus)

  @assignments.sum(it => if it.trip?.call.bus == bus { it.family.children.size } else { 0 })
}

pub fn Service.overloaded(self) -> List<Bus> {
  claim every bus: Bus { result.has(bus) == (@riders(bus) > bus.seats) }

  Bus.all.filter(bus => @load(bus) > bus.seats)
}

pub spec fn Service.riders(self, bus: Bus) -> Int { @assignments.sum(it => seats_taken(it, bus)) }

spec fn seats_taken(assignment: Assignment, bus: Bus) -> Int {
  if assignment.trip is some(trip) and trip.call.bus == bus {
    assignment.family.children.size
  } else {
    0
  }
}

// A family is on the list of just one stop, or else it's on the list of the unserved.
pub proof fn is_listed_once(service: Service, it: Assignment, a: Corner, b: Corner) {
  require service.assignments.has(it)
  claim service.unserved().has(it)
    != (any corner, _ in service.calls { service.boarding_at(corner).has(it) })
  claim if service.boarding_at(a).has(it) and service.boarding_at(b).has(it) { a == b }
}

// The harm that matters most, said without the search's own definitions.
pub proof fn nobody_is_sent_into_danger(district: District, plan: Plan, rules: WalkRules) {
  claim every it in Service(district, plan, rules).assignments {
    every crossing in rules.forbidden {
      if it.trip is some(trip) { not trip.walk.path.has(crossing) }
    }
  }
}

// Nobody is left waiting for a bus that the plan doesn't send to their corner.
pub proof fn the_bus_comes(district: District, plan: Plan, rules: WalkRules) {
  claim every it in Service(district, plan, rules).assignments {
    if it.trip is some(trip) {
      trip.walk.path.last() == trip.call.corner.spot()
        and plan.stops.get(trip.call.corner) == trip.call.bus
    }
  }
}

// No family is told of a pickup that's after its bus has reached school, or after the bell.
pub proof fn the_bus_is_in_time(district: District, plan: Plan, rules: WalkRules) {
  claim every it in Service(district, plan, rules).assignments {
    if it.trip is some(trip) { trip.call.pickup < trip.call.bus.arrival() < bell_time }
  }
}

// The order in which a plan was put together has no effect on anyone's trip.
pub proof fn same_service(district: District, a: Plan, b: Plan, rules: WalkRules) {
  require a.agrees_with(b)
  claim identical(Service(district, a, rules), Service(district, b, rules))

  plan.same_corners(a, b)
  timetable.same_calls(a, b, district.school)
}
