// A family's trip, and how it's sent to its nearest stop. arranging.stet then applies any choice.
import json { Json }
import ./choices { Arrangement }
import ./grid { Corner, Spot }
import ./plan { Plan }
import ./timetable { Call }
import ./town { Family }
import ./walks { Signposts, Walk, WalkRules, is_allowed, is_first_of_equals, is_shortest, rank }

pub data Trip { walk: Walk, call: Call }
pub Trip is Json

// Brothers and sisters travel together. A family that has no trip is unserved.
pub data Assignment { family: Family, trip: Trip?, arrangement: Arrangement? = none }

pub fn count_children(assignments: [Assignment]) -> Int {
  assignments.sum(it => it.family.children.size)
}

// The walk is an allowed one, and ends where that bus really calls at that time.
pub spec fn is_sound(assignment: Assignment, calls: Map<Corner, Call>, rules: WalkRules) -> Bool {
  trip = assignment.trip else return true
  calls.get(trip.call.corner) == trip.call
    and if assignment.arrangement is some(it) and it.status == :kept {
      trip.call.corner == it.choice.stop
        and is_allowed(
          trip.walk.path,
          assignment.family.door,
          it.choice.stop,
          it.choice.walk_rules(rules),
        )
    } else {
      is_allowed(trip.walk.path, assignment.family.door, trip.call.corner, rules)
    }
}

// A stop of today beats a new one. After that the more northerly wins, and then the more westerly.
pub spec fn wins_tie(corner: Corner, other: Corner, today: Plan) -> Bool {
  if today.stops.has(corner) == today.stops.has(other) {
    corner <= other
  } else {
    today.stops.has(corner)
  }
}

pub spec fn wins_every_tie(it: Assignment, stops: [Corner], today: Plan, rules: WalkRules) -> Bool {
  trip = it.trip else return true
  every other in stops {
    every path: List<Spot> {
      if is_allowed(path, it.family.door, other, rules) and path.size == trip.walk.path.size {
        wins_tie(trip.call.corner, other, today)
      }
    }
  }
}

// Today's stops come first, so that nobody is sent to a new stop that's no nearer.
pub fn tie_key(corner: Corner, today: Plan) -> (Bool, Corner) {
  (not today.stops.has(corner), corner)
}

pub fn in_tie_order(corners: [Corner], today: Plan) -> List<Corner> {
  claim is_permutation(result, corners)
  claim every a in result {
    every b in result { rank(a, result) > rank(b, result) or wins_tie(a, b, today) }
  }

  corners.sorted_by(corner => tie_key(corner, today))
}

pub fn assign(family: Family, signs: Signposts, calls: Map<Corner, Call>) -> Assignment {
  proved require every corner in signs.stops { calls.get(corner)?.corner == corner }
  claim result.family == family and result.arrangement is none
  claim is_sound(result, calls, signs.rules)
  claim is_shortest(result.trip?.walk, family.door, signs.stops, signs.rules)
  claim if result.trip is some(trip) {
    trip.call.corner == trip.walk.stop
      and signs.stops.has(trip.walk.stop)
      and is_first_of_equals(trip.walk, family.door, signs.stops, signs.rules)
  }

  walk = signs.walk_from(family.door) else return Assignment { family, trip: none }
  call = calls.get(walk.stop) else panic("every stop has a call")
  Assignment { family, trip: Trip { walk, call } }
}
