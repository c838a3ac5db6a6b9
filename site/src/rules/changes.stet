// Recognizes what a proposal does to the stops, as changes that can be accepted one at a time.
//
// Stops have no names or numbers to match by, so this goes by where they are. Each corner at which
// the two plans differ has a successor, and the corners that share a successor are one change.
import json { Json }
import ./grid { Corner }
import ./plan { Bus, Plan, Stop }

// A stop that closes with no proposed stop within this many blocks is simply removed.
pub const successor_blocks = 2

// `before` has the current stops that the change replaces with the proposed stop `after`.
pub data Change { before: List<Stop>, after: Stop? }
pub Change is Json

pub table Kind | label: Str {
  moved        | "Moved"
  merged       | "Merged"
  transferred  | "Transferred"
  added        | "Added"
  removed      | "Removed"
}

pub fn Change.kind(self) -> Kind {
  after = @after else return :removed
  match @before {
    [] => :added
    [only] if only.bus == after.bus => :moved
    [_] => :transferred
    else => :merged
  }
}

pub fn Change.touches(self, corner: Corner) -> Bool {
  @before.any(stop => stop.corner == corner) or @after?.corner == corner
}

pub fn Change.buses(self) -> List<Bus> {
  var buses = List<Bus>()
  for stop in @before + [@after].filter_map(it => it) {
    if not buses.has(stop.bus) { buses.push(stop.bus) }
  }

  buses
}

pub fn recognize(current: Plan, proposed: Plan) -> List<Change> {
  // No difference between the plans is overlooked, and none belongs to two changes.
  claim every corner: Corner {
    if current.stops.get(corner) != proposed.stops.get(corner) {
      result.any(change => change.touches(corner))
    }
  }

  claim every corner: Corner {
    every j in 0..result.size {
      every i in 0..j {
        not (result[i].touches(corner) and result[j].touches(corner))
      }
    }
  }

  // What she's told of a change's stops is what the two plans have there.
  claim every change in result {
    every stop in change.before { current.stops.get(stop.corner) == stop.bus }
  }

  claim every change in result { tells_proposal(change, proposed) }

  successors(current, proposed).map(corner => change_ending_at(corner, current, proposed))
}

// Of the corners that a change touches, the proposal has a stop at just the one that it names.
spec fn tells_proposal(change: Change, proposed: Plan) -> Bool {
  every corner: Corner {
    if change.touches(corner) {
      proposed.stops.get(corner)
        == if change.after?.corner == corner { change.after?.bus } else { none }
    }
  }
}

fn differs_at(corner: Corner, current: Plan, proposed: Plan) -> Bool {
  current.stops.get(corner) != proposed.stops.get(corner)
}

fn successors(current: Plan, proposed: Plan) -> List<Corner> {
  claim every corner: Corner {
    if differs_at(corner, current, proposed) { result.has(successor(corner, current, proposed)) }
  }

  claim every j in 0..result.size {
    every i in 0..j { result[i] != result[j] }
  }

  corners = (current.corners() + proposed.corners()).filter(it => differs_at(it, current, proposed))
  var found = List<Corner>()
  for at, corner in corners {
    invariant every done in corners[..at] { found.has(successor(done, current, proposed)) }

    next = successor(corner, current, proposed)
    if not found.has(next) { found.push(next) }
  }

  found
}

// The proposed stop that takes over from a closed one. A stop that's new beats one that was there
// already, then one on the same bus wins, and then the nearer. Any other corner is its own
// successor.
fn successor(corner: Corner, current: Plan, proposed: Plan) -> Corner {
  claim result == corner or (proposed.stops.has(result) and not proposed.stops.has(corner))

  if proposed.stops.has(corner) { return corner }
  nearby = proposed.corners().filter(other => corner.blocks_to(other) <= successor_blocks)
  best = nearby.min_by(other => {
    is_other_bus = proposed.stops.get(other) != current.stops.get(corner)
    (current.stops.has(other), is_other_bus, corner.blocks_to(other))
  })

  best else corner
}

fn change_ending_at(end: Corner, current: Plan, proposed: Plan) -> Change {
  claim every corner: Corner {
    result.touches(corner)
      == ((current.stops.has(corner) or proposed.stops.has(corner))
        and successor(corner, current, proposed) == end)
  }

  claim tells_proposal(result, proposed)

  replaced = current.corners().filter(corner => successor(corner, current, proposed) == end)
  Change { before: replaced.filter_map(it => current.stop_at(it)), after: proposed.stop_at(end) }
}

// For each current stop that a proposal moves or merges away, the corner that it goes to.
pub type Destinations = Map<Corner, Corner>

pub fn destinations(current: Plan, proposed: Plan) -> Destinations {
  claim every from: Corner {
    every to: Corner {
      (result.get(from) == to) == recognize(current, proposed).any(it => it.moves(from, to))
    }
  }

  successions = Map.of(current.corners(), it => (it, successor(it, current, proposed)))
  successions.filter((from, to) => from != to)
}

// The change closes the stop at `from`, and names `to` in its place.
pub spec fn Change.moves(self, from: Corner, to: Corner) -> Bool {
  from != to and @before.any(stop => stop.corner == from) and @after?.corner == to
}

// The current plan with just the `accepted` changes made to it.
pub fn revise(current: Plan, proposed: Plan, accepted: [Change]) -> Plan {
  claim every corner: Corner {
    result.stops.get(corner)
      == if accepted.any(change => change.touches(corner)) {
        proposed.stops.get(corner)
      } else {
        current.stops.get(corner)
      }
  }

  var stops =
    current.stops.filter((corner, _) => not accepted.any(change => change.touches(corner)))
  for corner, bus in proposed.stops {
    if accepted.any(change => change.touches(corner)) { stops[corner] = bus }
  }

  Plan { stops }
}
