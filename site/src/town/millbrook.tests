// The rules permit two harms that this town rules out, whichever crossings she guards.
import ../rules/walks { Signposts }

const today = Service(district, district.plan, district.rules)

// A family whose stop, bus and time stay the same gets no notice, so it keeps to today's walk.
test "taking a guard away never makes one of today's walks forbidden" {
  for it in today.assignments {
    trip = it.trip else continue
    expect not streets.crossings.any(crossing => trip.walk.path.has(crossing.spot))
  }
}

// Of today's stops, one that sorts before a family's own would win a tie with it.
test "posting guards never moves a family to one of today's stops that's only as near" {
  for it in today.assignments {
    trip = it.trip else continue
    rivals = district.plan.corners().filter(other => other < trip.call.corner)
    all_guarded = WalkRules { forbidden: Set(), limit: trip.walk.lots() }
    expect Signposts(rivals, all_guarded).walk_from(it.family.door) is none
  }
}
