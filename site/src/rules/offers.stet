// The stops that the router can offer a family.
import ./assigning { Assignment, Trip, in_tie_order, tie_key, wins_tie }
import ./changes { Destinations }
import ./choices { Choice, Choices, is_in_force }
import ./plan { Bus, Plan }
import ./service { Service }
import ./town { District, Family }
import ./walks { Limit, Signposts, Walk, WalkRules, is_allowed, is_shortest_to, max_limit }

// `load` is the bus's, with the family aboard.
pub data Offer { trip: Trip, load: Int, needs_consent: Bool }

// Every stop within the longest safe walk that a parent may agree to, nearest first.
pub fn stops_for(it: Assignment, service: Service, today: Plan) -> List<Offer> {
  spec within_a_mile = WalkRules { forbidden: service.rules.forbidden, limit: 20 }
  claim every offer in result {
    is_real(offer.trip, it.family, service, within_a_mile)
      and is_shortest_to(offer.trip.walk, it.family.door, offer.trip.call.corner, within_a_mile)
      and offer.needs_consent == (offer.trip.walk.path.size - 1 > service.rules.limit)
  }

  claim every offer in result {
    bus = offer.trip.call.bus
    aboard = if it.trip?.call.bus == bus { it.family.children.size } else { 0 }
    offer.load == service.riders(bus) - aboard + it.family.children.size
  }

  claim every corner, call in service.calls {
    result.any(offer => offer.trip.call == call)
      or is_shortest_to(none, it.family.door, corner, within_a_mile)
  }

  claim every j in 0..result.size {
    every i in 0..j { comes_first(result[i].trip, result[j].trip, today) }
  }

  rules = WalkRules { ..service.rules, limit: max_limit }
  found = service.calls.values().filter_map(call => {
    trip = Trip { walk: try walks.walk_to(call.corner, it.family.door, rules), call }
    Offer {
      trip,
      load: load_with(it, call.bus, service),
      needs_consent: trip.walk.lots() > service.rules.limit,
    }
  })

  found.sorted_by(offer => (offer.trip.walk.lots(), tie_key(offer.trip.call.corner, today)))
}

// That bus does call there at that time, and the walk to it is an allowed one.
spec fn is_real(trip: Trip, family: Family, service: Service, rules: WalkRules) -> Bool {
  service.calls.get(trip.call.corner) == trip.call
    and is_allowed(trip.walk.path, family.door, trip.call.corner, rules)
}

spec fn comes_first(a: Trip, b: Trip, today: Plan) -> Bool {
  a.walk.path.size < b.walk.path.size
    or (a.walk.path.size == b.walk.path.size and wins_tie(a.call.corner, b.call.corner, today))
}

// A family that already rides the bus isn't counted twice.
fn load_with(it: Assignment, bus: Bus, service: Service) -> Int {
  service.load(bus) + if it.trip?.call.bus == bus { 0 } else { it.family.children.size }
}

// This is none if the parent has to agree to the walk, and hasn't.
pub fn Offer.choice(self, has_consent: Bool) -> Choice? {
  claim (result is none) == (@needs_consent and not has_consent)
  claim if result is some(choice) {
    choice.stop == @trip.call.corner
      and if choice.agreed is some(lots) {
        @needs_consent and lots == @trip.walk.path.size - 1
      } else {
        not @needs_consent
      }
  }

  stop = @trip.call.corner
  if not @needs_consent { return Choice { stop } }
  if has_consent { Choice { stop, agreed: Limit(@trip.walk.lots()) } } else { none }
}

// A way to take one family off a bus. `added_lots` is how much farther it would walk.
pub data Move { family: Family, trip: Trip, added_lots: Int }

pub fn Move.choice(self) -> Choice { Choice { stop: @trip.call.corner } }

// The families who could leave a bus with no need of consent, and overload no other.
pub fn moves_off(bus: Bus, service: Service, today: Plan) -> List<Move> {
  claim every move in result {
    any it in service.assignments { is_move_for(move, it, bus, service) }
  }

  // Nobody who could move is left out, or sent past a nearer stop that has seats for them.
  claim every it in service.assignments {
    is_nearest(none, it, bus, service)
      or result.any(
        move => move.family == it.family and is_nearest(move.trip.walk, it, bus, service)
      )
  }

  claim every j in 0..result.size {
    every i in 0..j { result[i].added_lots <= result[j].added_lots }
  }

  moves = service.assignments.filter_map(it => move_off(bus, it, service, today))
  moves.sorted_by(it => (it.added_lots, it.family.name[..]))
}

// The family rides `from` with no choice in force, and `to` has a seat for each of its children.
spec fn may_move(it: Assignment, from: Bus, to: Bus, service: Service) -> Bool {
  it.trip?.call.bus == from
    and not is_in_force(it.arrangement)
    and to != from
    and service.riders(to) + it.family.children.size <= to.seats
}

spec fn is_move_for(move: Move, it: Assignment, from: Bus, service: Service) -> Bool {
  move.family == it.family
    and may_move(it, from, move.trip.call.bus, service)
    and is_real(move.trip, it.family, service, service.rules)
    and it.trip is some(now)
    and move.added_lots == move.trip.walk.path.size - now.walk.path.size
}

// If the family may walk to any stop that it could move to, a walk was found, and it's no longer.
spec fn is_nearest(found: Walk?, it: Assignment, from: Bus, service: Service) -> Bool {
  every corner, call in service.calls {
    if may_move(it, from, call.bus, service) {
      is_shortest_to(found, it.family.door, corner, service.rules)
    }
  }
}

fn move_off(bus: Bus, it: Assignment, service: Service, today: Plan) -> Move? {
  claim if result is some(move) { is_move_for(move, it, bus, service) }
  claim is_nearest(result?.trip.walk, it, bus, service)

  now = try it.trip
  if now.call.bus != bus or is_in_force(it.arrangement) { return none }
  roomy = Bus.all.filter(other => other != bus and load_with(it, other, service) <= other.seats)
  corners = service.calls.keys().filter(corner => roomy.has(service.calls[corner].bus))
  walk = try Signposts(in_tie_order(corners, today), service.rules).walk_from(it.family.door)
  Move {
    family: it.family,
    trip: Trip { walk, call: service.calls[walk.stop] },
    added_lots: walk.lots() - now.walk.lots(),
  }
}

// Taking an offer, with consent if it needs any, puts the family on that bus at that stop and time,
// by a walk of that length.
pub proof fn offers_come_true(
  district: District,
  plan: Plan,
  rules: WalkRules,
  before: Choices,
  after: Choices,
  destinations: Destinations,
  at: Int,
  offer: Offer,
) {
  require 0 <= at < district.families.size

  spec shown = Service(district, plan, rules, before, destinations)

  require stops_for(shown.assignments[at], shown, district.plan).has(offer)
  require after.get(district.families[at].name) == offer.choice(has_consent: true)

  spec now = Service(district, plan, rules, after, destinations).assignments[at]
  claim is_in_force(now.arrangement)
    and now.trip is some(trip)
    and trip.call == offer.trip.call
    and trip.walk.path.size == offer.trip.walk.path.size
}
