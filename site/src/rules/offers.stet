// The stops that the router can offer a family.
import ./choices { Choice }
import ./plan { Bus, Plan }
import ./service { Assignment, Service, Trip }
import ./walks { Limit, WalkRules, max_limit }

// `load` is the bus's, with the family aboard.
pub data Offer { trip: Trip, load: Int, needs_consent: Bool }

// Every stop within the longest safe walk that a parent may agree to, nearest first.
pub fn stops_for(it: Assignment, service: Service, today: Plan) -> List<Offer> {
  rules = WalkRules { ..service.rules, limit: max_limit }
  found = service.calls.values().filter_map(call => {
    trip = Trip { walk: try walks.walk_to(call.corner, it.family.door, rules), call }
    Offer {
      trip,
      load: load_with(it, call.bus, service),
      needs_consent: trip.walk.lots() > service.rules.limit,
    }
  })

  found.sorted_by(offer => {
    corner = offer.trip.call.corner
    (offer.trip.walk.lots(), not today.stops.has(corner), corner)
  })
}

// A family that already rides the bus isn't counted twice.
fn load_with(it: Assignment, bus: Bus, service: Service) -> Int {
  service.load(bus) + if it.trip?.call.bus == bus { 0 } else { it.family.children.size }
}

// This is none if the parent has to agree to the walk, and hasn't.
pub fn Offer.choice(self, has_consent: Bool) -> Choice? {
  stop = @trip.call.corner
  if not @needs_consent { return Choice { stop } }
  if has_consent { Choice { stop, agreed: Limit(@trip.walk.lots()) } } else { none }
}
