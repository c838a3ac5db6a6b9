// Checks choices, offers and moves against a plain version of their rules, on generated work.
import ../fixtures { loosest_rules, undecided }
import ../rules/choices { Arrangement, Choice, Status, is_in_force }
import ../rules/grid { Corner, Spot }
import ../rules/offers
import ../rules/plan { Bus }
import ../rules/review { Review, Verdict }
import ../rules/service { Service }
import ../rules/town { Family }
import ../rules/walks { Limit }
import ../town/millbrook { district }
import ../town/streets

type ChangeNumber = Int where 0 <= it < 8
type CrossingNumber = Int where 0 <= it < 27
type FamilyNumber = Int where 0 <= it < 56

type Step =
  | decide(ChangeNumber, Verdict)
  | set_guard(CrossingNumber, Bool)
  | set_limit(Limit)
  | take_offer(FamilyNumber, u8)
  | use_nearest(FamilyNumber)

type Steps = List<Step> where it.size <= 16

fn after(steps: [Step]) -> Review {
  var review = undecided()
  for step in steps {
    match step {
      :decide(at, verdict) => review = review.with_verdict(review.changes(district)[at], verdict)
      :set_guard(at, is_guarded) => review.rules.set_guard(streets.crossings[at].spot, is_guarded)
      :set_limit(limit) => review.rules.limit = limit
      :take_offer(at, pick) => {
        revised = review.outcome(district).after
        offered = offers.stops_for(revised.assignments[at], revised, district.plan)
        if offered.is_empty() { continue }
        offer = offered[Int(pick) % offered.size]
        review = review.with_choice(district.families[at].name, offer.choice(has_consent: true))

        // She gets what the offer showed, down to the crossings on the walk.
        chosen = review.outcome(district).after
        expect chosen.assignments[at].trip == offer.trip
        expect chosen.load(offer.trip.call.bus) == offer.load
      }
      :use_nearest(at) => review = review.with_choice(district.families[at].name, none)
    }
  }

  review
}

// The stops within a mile and their walks, nearest first. It searches from the door, which the
// page never does.
fn reachable(family: Family, revised: Service) -> List<(Corner, Int)> {
  var lots = Map.of([family.door], it => (it, 0))
  var edge: List<Spot> = [family.door]
  for reach in 1..=20 {
    var next = List<Spot>()
    for place in edge.flat_map(it => it.neighbors()) {
      if lots.has(place) or not place.is_on_road() or revised.rules.forbidden.has(place) {
        continue
      }

      lots[place] = reach
      next.push(place)
    }

    edge = next
  }

  found = revised.calls.keys().filter_map(corner => (corner, try lots.get(corner.spot())))
  found.sorted_by(((at, walk)) => (walk, not district.plan.stops.has(at), at.street, at.avenue))
}

// Where an accepted change says that a stop has gone, if the family may walk there.
fn plain_follow(choice: Choice, family: Family, review: Review, revised: Service) -> Corner? {
  for change in review.changes(district) {
    is_its_change = change.before.any(it => it.corner == choice.stop)
    if not is_its_change or review.verdict(change) != :accepted { continue }
    named = try change.after?.corner
    is_near =
      reachable(family, revised).any(((at, walk)) => at == named and walk <= review.rules.limit)
    if named != choice.stop and is_near { return named }
  }

  none
}

fn plain_status(choice: Choice, family: Family, review: Review, revised: Service) -> Status {
  if plain_follow(choice, family, review, revised) is some(to) { return :followed(to) }
  if not revised.calls.has(choice.stop) { return :on_hold(:closed) }
  permitted = max(revised.rules.limit, choice.agreed else 0)
  is_near = reachable(family, revised).any(((at, walk)) => at == choice.stop and walk <= permitted)
  if is_near { :kept } else { :on_hold(:too_far(permitted)) }
}

// Every eighth family takes an offer first, so that the generated steps have choices to disturb.
fn with_choices(steps: [Step], first: FamilyNumber, pick: u8) -> Review {
  after(List.filled_by(7, at => Step.take_offer((first + at * 8) % 56, pick)) + steps)
}

test "a family boards where it chose or where that stop went, or else as if nobody had a choice" (
  steps: Steps,
  first: FamilyNumber,
  pick: u8,
) {
  set_time_limit(120s)
  review = with_choices(steps, first, pick)
  revised = review.outcome(district).after
  unchosen = Review { ..review, choices: Map() }.outcome(district).after
  for at, it in revised.assignments {
    choice = review.choices.get(it.family.name)
    expect it.arrangement == choice.map(made => {
      Arrangement { choice: made, status: plain_status(made, it.family, review, revised) }
    })

    if it.arrangement is some(made) and made.status is not :on_hold(_) {
      trip = it.trip else panic("a choice in force has a trip")
      corner = if made.status is :followed(to) { to } else { made.choice.stop }
      expect trip.call == unchosen.calls[corner]
      expect reachable(it.family, revised).has((corner, trip.walk.lots()))
    } else {
      expect it.trip == unchosen.assignments[at].trip
    }
  }

  it = revised.assignments[first]
  offered = offers.stops_for(it, revised, district.plan)
  expect offered.map(offer => (offer.trip.call.corner, offer.trip.walk.lots()))
    == reachable(it.family, revised)
}

test "the moves off a bus are all that there are, and each comes true" (
  steps: Steps,
  first: FamilyNumber,
  pick: u8,
  bus: Bus,
) {
  set_time_limit(120s)
  review = with_choices(steps, first, pick)
  revised = review.outcome(district).after
  expected = revised.assignments.filter_map(it => {
    now = try it.trip
    if now.call.bus != bus or is_in_force(it.arrangement) { return none }
    (stop, walk) = try reachable(it.family, revised).first_where(((at, lots)) => {
      other = revised.calls[at].bus
      other != bus
        and lots <= review.rules.limit
        and revised.load(other) + it.family.children.size <= other.seats
    })

    (walk - now.walk.lots(), it.family.name, stop)
  })

  moves = offers.moves_off(bus, revised, district.plan)
  expect moves.map(it => (it.added_lots, it.family.name, it.trip.call.corner)) == expected.sorted()
  if moves.last() is some(move) {
    moved = review.with_choice(move.family.name, move.choice()).outcome(district).after
    expect moved.assignments.any(it => it.family == move.family and it.trip == move.trip)
    expect moved.load(bus) == revised.load(bus) - move.family.children.size
    expect not moved.overloaded().has(move.trip.call.bus)
  }
}

// There's no notice for a different walk alone, so this mustn't send a family another way.
test "choosing the stop that a family already has leaves its walk as it is" {
  rules = each(district.rules, loosest_rules)
  nearest = Service(district, millbrook.proposal, rules)
  served = nearest.assignments.filter_map(
    it => (it.family.name, Choice { stop: (try it.trip).call.corner })
  )
  chosen = Service(district, millbrook.proposal, rules, Map.of(served, it => it))
  expect chosen.assignments.map(it => it.trip) == nearest.assignments.map(it => it.trip)
}
