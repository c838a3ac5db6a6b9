// The stops that the router can offer a family.
import ./choices { Choice }
import ./plan { Bus, Plan }
import ./service { Assignment, Family, Service, Trip, in_tie_order, tie_key }
import ./walks { Limit, Signposts, WalkRules, max_limit }

// `load` is the bus's, with the family aboard.
pub data Offer { trip: Trip, load: Int, needs_consent: Bool }

// Every stop within the longest safe walk that a parent may agree to, nearest first.
pub fn stops_for(it: Assignment, service: Service, today: Plan) -> List<Offer> {
  rules = WalkRules { ..service.rules, limit: max_limit }
  found = service.calls.values().filter_map(call => {
    trip = Trip { walk: try walks.walk_to(call.corner, it.family.door, rules), call }
    Offer {
      trip,
      load: load_with(it, call.bus, service),
      needs_consent: trip.walk.lots() > service.rules.limit,
    }
  })

  found.sorted_by(offer => (offer.trip.walk.lots(), tie_key(offer.trip.call.corner, today)))
}

// A family that already rides the bus isn't counted twice.
fn load_with(it: Assignment, bus: Bus, service: Service) -> Int {
  service.load(bus) + if it.trip?.call.bus == bus { 0 } else { it.family.children.size }
}

// This is none if the parent has to agree to the walk, and hasn't.
pub fn Offer.choice(self, has_consent: Bool) -> Choice? {
  stop = @trip.call.corner
  if not @needs_consent { return Choice { stop } }
  if has_consent { Choice { stop, agreed: Limit(@trip.walk.lots()) } } else { none }
}

// A way to take one family off a bus. `added_lots` is how much farther it would walk.
pub data Move { family: Family, trip: Trip, added_lots: Int }

pub fn Move.choice(self) -> Choice { Choice { stop: @trip.call.corner } }

// The families who could leave a bus with no need of consent, and overload no other.
pub fn moves_off(bus: Bus, service: Service, today: Plan) -> List<Move> {
  moves = service.assignments.filter_map(it => move_off(bus, it, service, today))
  moves.sorted_by(it => (it.added_lots, it.family.name[..]))
}

fn move_off(bus: Bus, it: Assignment, service: Service, today: Plan) -> Move? {
  now = try it.trip
  if now.call.bus != bus or it.is_arranged() { return none }
  roomy = Bus.all.filter(other => other != bus and load_with(it, other, service) <= other.seats)
  corners = service.calls.keys().filter(corner => roomy.has(service.calls[corner].bus))
  walk = try Signposts(in_tie_order(corners, today), service.rules).walk_from(it.family.door)
  Move {
    family: it.family,
    trip: Trip { walk, call: service.calls[walk.stop] },
    added_lots: walk.lots() - now.walk.lots(),
  }
}
