// What a plan means at each doorstep: who boards where, who's unserved, and how full each bus is.
import ./arranging { arrange, follows_rightly, honors_choice }
import ./assigning { Assignment, assign, in_tie_order, is_sound, wins_every_tie }
import ./changes { Destinations }
import ./choices { Choices, is_in_force }
import ./grid { Corner }
import ./plan { Bus, Plan }
import ./timetable { Call }
import ./town { District }
import ./walks { Signposts, WalkRules, is_shortest }

pub type Service {
  pub readonly rules: WalkRules,
  pub readonly calls: Map<Corner, Call>,
  pub readonly assignments: List<Assignment>,
}
  claim every corner, call in @calls { call.corner == corner }
  claim every assignment in @assignments { is_sound(assignment, @calls, @rules) }
  claim every assignment in @assignments { honors_choice(assignment, @calls, @rules) }

// A choice whose stop isn't in `plan` follows it to its destination, if it has one.
pub fn Service.new(
  district: District,
  plan: Plan,
  rules: WalkRules,
  choices: Choices = Map(),
  destinations: Destinations = Map(),
) -> Service {
  claim never panics
  claim terminates
  claim identical(result.rules, rules)
  claim identical(result.calls, timetable.calls(plan, district.school))
  claim result.assignments.map(it => it.family) == district.families
  claim every it in result.assignments { it.arrangement?.choice == choices.get(it.family.name) }
  claim every it in result.assignments { follows_rightly(it, result.calls, rules, destinations) }

  // Nobody is left unserved while there's a stop that they may walk to, or sent past a nearer one
  // unless that was chosen.
  claim every it in result.assignments {
    is_in_force(it.arrangement) or is_shortest(it.trip?.walk, it.family.door, plan.corners(), rules)
  }

  claim every it in result.assignments {
    is_in_force(it.arrangement) or wins_every_tie(it, plan.corners(), district.plan, rules)
  }

  // A family's assignment follows from its own door and choice, and from nobody else's.
  spec posted = Signposts(in_tie_order(plan.corners(), district.plan), rules)
  claim every at, family in district.families {
    result.assignments[at] == arrange(
      choices.get(family.name),
      assign(family, posted, result.calls),
      result.calls,
      rules,
      destinations,
    )
  }

  // A choice that's on hold counts for nothing.
  claim every at, it in result.assignments {
    is_in_force(it.arrangement)
      or it.trip == assign(district.families[at], posted, result.calls).trip
  }

  calls = timetable.calls(plan, district.school)
  stops = in_tie_order(plan.corners(), district.plan)
  signs = Signposts(stops, rules)
  assignments = district.families.map(family => {
    arrange(choices.get(family.name), assign(family, signs, calls), calls, rules, destinations)
  })

  Service { rules, calls, assignments }
}

pub fn Service.route(self, bus: Bus) -> List<Call> {
  @calls.values().filter(call => call.bus == bus)
}

pub fn Service.boarding_at(self, corner: Corner) -> List<Assignment> {
  @assignments.filter(it => it.trip is some(trip) and trip.call.corner == corner)
}

pub fn Service.unserved(self) -> List<Assignment> { @assignments.filter(it => it.trip is none) }

pub fn Service.load(self, bus: Bus) -> Int {
  claim result == @riders(bus)

  @assignments.sum(it => if it.trip?.call.bus == bus { it.family.children.size } else { 0 })
}

pub fn Service.overloaded(self) -> List<Bus> {
  claim every bus: Bus { result.has(bus) == (@riders(bus) > bus.seats) }

  Bus.all.filter(bus => @load(bus) > bus.seats)
}

pub spec fn Service.riders(self, bus: Bus) -> Int { @assignments.sum(it => seats_taken(it, bus)) }

spec fn seats_taken(assignment: Assignment, bus: Bus) -> Int {
  if assignment.trip is some(trip) and trip.call.bus == bus {
    assignment.family.children.size
  } else {
    0
  }
}
