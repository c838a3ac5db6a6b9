import ./grid { corner }
import ./plan { Stop, stop }

const school = corner(5, 4)

// Each call's corner, and how long before the bell it's made.
fn countdown(stops: [Stop]) -> List<(Corner, Int)> {
  calls(Plan(stops), school).values().map(call => (call.corner, 8 * 60 - call.pickup))
}

test "a bus takes a minute for each block and each stop, and gets to school at its own time" {
  // Bus 1 is due 5 minutes before the bell, and bus 4 is due 14 minutes before it.
  expect countdown([stop(9, 8, :four), stop(3, 4, :one), stop(0, 0, :one)])
    == [(corner(0, 0), 5 + 3 + 8), (corner(3, 4), 5 + 3), (corner(9, 8), 14 + 9)]
}

test "a stop is fitted in where it adds least driving, even if that's before the farthest" {
  order = countdown([stop(0, 0, :one), stop(0, 3, :one), stop(4, 0, :one)]).map(it => it.0)

  // The nearest stop adds 4 blocks at the start, 8 in the middle and 6 at the end.
  expect order == [corner(4, 0), corner(0, 0), corner(0, 3)]
}

test "a bus doesn't drive past a stop and then double back for it" {
  stops = [(1, 0), (0, 2), (2, 2), (1, 4), (1, 7), (3, 5)].map(it => stop(it.0, it.1, :one))
  expect countdown(stops).map(it => it.0) == stops.map(it => it.corner)
}

test "times don't depend on the order in which the stops were listed" (plan: Plan) {
  backward = Plan(plan.stops.keys().reversed().filter_map(it => plan.stop_at(it)))
  expect calls(plan, school).values() == calls(backward, school).values()
}

test "a bus always has time to drive from each stop to the next" (plan: Plan) {
  made = calls(plan, school).values()
  for at, call in made {
    if made.get(at + 1) is some(next) and next.bus == call.bus {
      expect next.pickup - call.pickup == call.corner.blocks_to(next.corner) + 1
    } else {
      expect call.ride_minutes() == call.corner.blocks_to(school) + 1
    }
  }
}

// The claims set no earliest time, and a notice can't show one that's on the day before.
test "even a bus that calls at every corner starts after midnight" {
  stops = List.filled_by(99, n => stop(n % 11, n / 11, :four))
  expect calls(Plan(stops), school).all((_, call) => call.pickup >= 0)
}
