// The invented district as it runs today, and the routes that have been proposed for it.
import ../rules/grid { Avenue, Spot, Street, corner, spot }
import ../rules/plan { Bus, Plan, Stop }
import ../rules/service { Service }
import ../rules/town { District }
import ../rules/walks { WalkRules }
import ./families { families }
import ./streets

pub const school_name = "Millbrook Elementary"

// These have a crossing guard. Every other crossing is forbidden.
const guarded: List<Spot> = [spot(10, 16), spot(20, 22), spot(30, 0), spot(36, 22)]

fn route(bus: Bus, corners: [(Avenue, Street)]) -> List<Stop> {
  corners.map(it => plan.stop(it.0, it.1, bus))
}

const current_stops = route(:one, [(1, 0), (0, 2), (2, 2), (1, 4), (1, 7), (3, 5)])
  + route(:two, [(7, 1), (5, 0), (4, 1), (3, 2), (5, 2)])
  + route(:three, [(9, 0), (9, 2), (9, 5), (7, 4)])
  + route(:four, [(10, 7), (8, 8), (7, 6), (5, 7)])

const proposed_stops = route(:one, [(1, 0), (1, 2), (3, 2), (1, 4), (3, 5)])
  + route(:two, [(7, 1), (4, 0), (5, 2)])
  + route(:three, [(9, 0), (7, 2), (10, 7), (9, 5), (7, 4)])
  + route(:four, [(1, 7), (3, 7), (5, 7), (7, 8), (7, 6)])

pub const district = District {
  school: corner(5, 4),
  families,
  plan: Plan(current_stops),
  rules: WalkRules {
    forbidden: Set.of(streets.crossings.map(it => it.spot).filter(it => not guarded.has(it))),
    limit: 8,
  },
}

pub const proposal = Plan(proposed_stops)

expect guarded.all(it => streets.crossings.any(crossing => crossing.spot == it))

// A warning leaves out an overload that gets no worse. There's none today, so the warnings above
// the notices name every overloaded bus.
expect Service(district, district.plan, district.rules).overloaded() == []
