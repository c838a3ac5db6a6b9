// A plan says which corners have a stop, and which bus calls at each.
import json { Json }
import ./grid { Avenue, Corner, Street }

// Times are in minutes after midnight.
pub const bell_time = 8 * 60

// The buses reach the school in turn, each `minutes_early` before the bell.
pub table Bus | number: Int | seats: Int | minutes_early: Int {
  one         | 1           | 28         | 5
  two         | 2           | 24         | 8
  three       | 3           | 28         | 11
  four        | 4           | 24         | 14
}

pub Bus is Json

pub fn Bus.arrival(self) -> Int { bell_time - @minutes_early }

pub data Stop { corner: Corner, bus: Bus }
pub Stop is Json

pub data Plan { stops: Map<Corner, Bus> }
pub Plan is Json

pub fn Plan.new(stops: [Stop]) -> Plan { Plan { stops: Map.of(stops, it => (it.corner, it.bus)) } }

pub fn Plan.stop_at(self, corner: Corner) -> Stop? { Stop { corner, bus: try @stops.get(corner) } }

// The corners are sorted so that nothing depends on the order in which a plan was put together.
pub fn Plan.corners(self) -> List<Corner> {
  claim every corner: Corner { result.has(corner) == @stops.has(corner) }
  claim every j in 0..result.size {
    every i in 0..j { result[i] < result[j] }
  }

  @stops.keys().sorted()
}

pub spec fn Plan.agrees_with(self, other: Plan) -> Bool {
  every corner: Corner { @stops.get(corner) == other.stops.get(corner) }
}

pub proof fn same_corners(a: Plan, b: Plan) {
  require a.agrees_with(b)
  claim a.corners() == b.corners()

  same_members_sorted(a.corners(), b.corners(), (x, y) => x < y)
}

pub fn stop(avenue: Avenue, street: Street, bus: Bus) -> Stop {
  Stop { corner: Corner { street, avenue }, bus }
}

pub fn Plan.with_stop(self, corner: Corner, bus: Bus?) -> Plan {
  claim every it: Corner {
    result.stops.get(it) == if it == corner { bus } else { @stops.get(it) }
  }

  var stops = @stops
  if bus is some(chosen) { stops[corner] = chosen } else { stops.swap_remove(corner) }
  Plan { stops }
}

// A stop can't be dropped on another, which would be lost.
pub fn Plan.with_move(self, from: Corner, to: Corner) -> Plan {
  claim every it: Corner {
    result.stops.get(it)
      == if @stops.has(to) or (it != from and it != to) {
        @stops.get(it)
      } else if it == to {
        @stops.get(from)
      } else {
        none
      }
  }

  if @stops.has(to) { return self }
  @with_stop(from, none).with_stop(to, @stops.get(from))
}
