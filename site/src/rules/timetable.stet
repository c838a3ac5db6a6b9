// Puts each bus's stops in order, and works its pickup times back from when it's due at school.
import ./grid { Corner }
import ./plan { Bus, Plan }

pub const minutes_per_block = 1
pub const minutes_per_stop = 1

pub data Call { corner: Corner, bus: Bus, pickup: Int }

pub fn Call.ride_minutes(self) -> Int { @bus.arrival() - @pickup }

// Every stop's call, bus by bus, in the order that they're made.
pub fn calls(plan: Plan, school: Corner) -> Map<Corner, Call> {
  claim every corner, _ in plan.stops { result.has(corner) }
  claim every corner, call in result { is_planned(call, corner, plan) }

  made = Bus.all.flat_map(bus => route(plan, bus, school))

  prove every corner, _ in plan.stops { made.any(call => call.corner == corner) }
  Map.of(made, call => (call.corner, call))
}

spec fn is_planned(call: Call, corner: Corner, plan: Plan) -> Bool {
  call.corner == corner and plan.stops.get(corner) == call.bus
}

fn route(plan: Plan, bus: Bus, school: Corner) -> List<Call> {
  claim every call in result { is_planned(call, call.corner, plan) }
  claim every corner, planned in plan.stops {
    if planned == bus { result.any(call => call.corner == corner) }
  }

  corners = in_driving_order(plan.corners().filter(it => plan.stops.get(it) == bus), school)
  List.filled_by(corners.size, at => {
    ahead = corners[at..]
    minutes = blocks_driven(ahead, school) * minutes_per_block + ahead.size * minutes_per_stop
    Call { corner: corners[at], bus, pickup: bus.arrival() - minutes }
  })
}

// Takes the stops from the farthest to the nearest, and fits each in where it adds least driving.
// That gives a sensible route, though not always the shortest.
fn in_driving_order(corners: [Corner], school: Corner) -> List<Corner> {
  claim is_permutation(result, corners)

  farthest_first = corners.sorted_by(it => -it.blocks_to(school))
  var order = List<Corner>()
  for at, corner in farthest_first {
    invariant is_permutation(order, farthest_first[..at])

    order.insert(best_place(order, corner, school), corner)
  }

  // The first stops were placed without knowing of the rest, so each gets a second chance.
  for corner in farthest_first {
    invariant is_permutation(order, corners)

    order.remove(order.find(corner) else panic("every stop has been placed"))
    order.insert(best_place(order, corner, school), corner)
  }

  order
}

// Of places that are equally good, the last gives the new stop's children the shortest ride.
fn best_place(order: [Corner], corner: Corner, school: Corner) -> Int {
  places = List.filled_by(order.size + 1, at => at)
  places.min_by(at => (detour(order, at, corner, school), -at))
    else panic("there's always one place")
}

// The blocks that calling at `corner` adds to a route, if it goes in at position `at`.
fn detour(order: [Corner], at: Int, corner: Corner, school: Corner) -> Int {
  next = order.get(at) else school
  if at == 0 { return corner.blocks_to(next) }
  order[at - 1].blocks_to(corner) + corner.blocks_to(next) - order[at - 1].blocks_to(next)
}

fn blocks_driven(corners: [Corner], school: Corner) -> Int {
  var blocks = 0
  for at, corner in corners { blocks += corner.blocks_to(corners.get(at + 1) else school) }
  blocks
}
