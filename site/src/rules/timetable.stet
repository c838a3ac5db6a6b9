// Puts each bus's stops in order, and works its pickup times back from when it's due at school.
import json { Json }
import ./grid { Corner }
import ./plan { Bus, Plan }

pub const minutes_per_block = 1
pub const minutes_per_stop = 1

// A bus calling at a stop. A call to a family is always named a phone call.
pub data Call { corner: Corner, bus: Bus, pickup: Int }
pub Call is Json

pub fn Call.ride_minutes(self) -> Int { @bus.arrival() - @pickup }

// Every stop's call, bus by bus, in the order that they're made.
pub fn calls(plan: Plan, school: Corner) -> Map<Corner, Call> {
  claim every corner, _ in plan.stops { result.has(corner) }
  claim every corner, call in result { is_planned(call, corner, plan) }

  // Once the order of a bus's stops is chosen, these two leave just one time for each pickup.
  claim can_be_driven(result.values(), school)
  claim wastes_no_time(result.values(), school)

  made = Bus.all.flat_map(bus => route(plan, bus, school))

  prove every corner, _ in plan.stops { made.any(call => call.corner == corner) }
  prove wastes_no_time(made, school)
  prove every a in made {
    every b in made { a.corner != b.corner or a == b }
  }

  found = Map.of(made, call => (call.corner, call))
  prove every call in made { found.get(call.corner) == call }
  prove every call in made { found.values().has(call) }
  found
}

spec fn is_planned(call: Call, corner: Corner, plan: Plan) -> Bool {
  call.corner == corner and plan.stops.get(corner) == call.bus
}

// A bus takes a minute at a stop, and then a minute for each block.
spec fn Call.reaches(self, place: Corner) -> Int {
  @pickup + 1 + (@corner.avenue - place.avenue).abs() + (@corner.street - place.street).abs()
}

// A bus has time to get from each of its stops to every later one, and to school.
spec fn can_be_driven(made: [Call], school: Corner) -> Bool {
  (every call in made { call.reaches(school) <= call.bus.arrival() })
    and (every a in made {
      every b in made { can_make_both(a, b) }
    })
}

spec fn can_make_both(a: Call, b: Call) -> Bool {
  a.bus != b.bus or a == b or a.reaches(b.corner) <= b.pickup or b.reaches(a.corner) <= a.pickup
}

// From each stop, the bus goes straight on to another, or gets to school just when it's due.
spec fn wastes_no_time(made: [Call], school: Corner) -> Bool {
  every call in made {
    call.reaches(school) == call.bus.arrival() or any next in made {
      next.bus == call.bus and call.reaches(next.corner) == next.pickup
    }
  }
}

fn route(plan: Plan, bus: Bus, school: Corner) -> List<Call> {
  claim every call in result { is_planned(call, call.corner, plan) }
  claim every corner, planned in plan.stops {
    if planned == bus { result.any(call => call.corner == corner) }
  }

  claim every call in result { call.bus == bus }
  claim every a in result {
    every b in result { a.corner != b.corner or a == b }
  }

  claim can_be_driven(result, school) and wastes_no_time(result, school)

  own = plan.corners().filter(it => plan.stops.get(it) == bus)
  corners = in_driving_order(own, school)
  prove own.all_distinct(it => it)
  made = List.filled_by(corners.size, at => {
    ahead = corners[at..]
    minutes = blocks_driven(ahead, school) * minutes_per_block + ahead.size * minutes_per_stop
    Call { corner: corners[at], bus, pickup: bus.arrival() - minutes }
  })

  prove is_timed_in_turn(made, bus, school)
  prove every at in 0..made.size { has_time_from(made, at, school) } by {
    has_time(made, bus, school, at)
  }

  made
}

spec fn is_timed_in_turn(made: [Call], bus: Bus, school: Corner) -> Bool {
  every at, call in made {
    call.bus == bus
      and if at + 1 < made.size {
        call.reaches(made[at + 1].corner) == made[at + 1].pickup
      } else {
        call.reaches(school) == bus.arrival()
      }
  }
}

spec fn has_time_from(made: [Call], at: Int, school: Corner) -> Bool {
  call = made.get(at) else return true
  call.reaches(school) <= call.bus.arrival()
    and every later in at + 1..made.size { call.reaches(made[later].corner) <= made[later].pickup }
}

// Going by way of the next stop is never quicker than going straight there.
proof fn has_time(made: [Call], bus: Bus, school: Corner, at: Size) {
  require is_timed_in_turn(made, bus, school)
  claim has_time_from(made, at, school)

  if at + 1 < made.size { has_time(made, bus, school, at + 1) }
}

// Takes the stops from the farthest to the nearest, and fits each in where it adds least driving.
// That gives a sensible route, though not always the shortest.
fn in_driving_order(corners: [Corner], school: Corner) -> List<Corner> {
  claim is_permutation(result, corners)

  farthest_first = corners.sorted_by(it => -it.blocks_to(school))
  var order = List<Corner>()
  for at, corner in farthest_first {
    invariant is_permutation(order, farthest_first[..at])

    order.insert(best_place(order, corner, school), corner)
  }

  // The first stops were placed without knowing of the rest, so each gets a second chance.
  for corner in farthest_first {
    invariant is_permutation(order, corners)

    order.remove(order.find(corner) else panic("every stop has been placed"))
    order.insert(best_place(order, corner, school), corner)
  }

  order
}

// Of places that are equally good, the last gives the new stop's children the shortest ride.
fn best_place(order: [Corner], corner: Corner, school: Corner) -> Int {
  places = List.filled_by(order.size + 1, at => at)
  places.min_by(at => (added_blocks(order, at, corner, school), -at))
    else panic("there's always one place")
}

// The blocks that calling at `corner` adds to a route, if it goes in at position `at`.
fn added_blocks(order: [Corner], at: Int, corner: Corner, school: Corner) -> Int {
  next = order.get(at) else school
  if at == 0 { return corner.blocks_to(next) }
  order[at - 1].blocks_to(corner) + corner.blocks_to(next) - order[at - 1].blocks_to(next)
}

fn blocks_driven(corners: [Corner], school: Corner) -> Int {
  claim result == distance(corners, school)

  var blocks = 0
  for at, corner in corners { blocks += corner.blocks_to(corners.get(at + 1) else school) }

  blocks
}

spec fn distance(corners: [Corner], school: Corner) -> Int {
  first = corners.first() else return 0
  first.blocks_to(corners.get(1) else school) + distance(corners[1..], school)
}

// The order in which a plan was put together has no effect on its timetable.
pub proof fn same_calls(a: Plan, b: Plan, school: Corner) {
  require a.agrees_with(b)
  claim identical(calls(a, school), calls(b, school))

  prove every bus: Bus { route(a, bus, school) == route(b, bus, school) } by {
    same_route(a, b, bus, school)
  }
}

proof fn same_route(a: Plan, b: Plan, bus: Bus, school: Corner) {
  require a.agrees_with(b)
  claim route(a, bus, school) == route(b, bus, school)

  plan.same_corners(a, b)
  same_stops(a, b, bus, a.corners())
}

proof fn same_stops(a: Plan, b: Plan, bus: Bus, corners: [Corner]) {
  require a.agrees_with(b)
  claim corners.filter(it => a.stops.get(it) == bus) == corners.filter(it => b.stops.get(it) == bus)

  if corners.size > 0 { same_stops(a, b, bus, corners[..corners.size - 1]) }
}
