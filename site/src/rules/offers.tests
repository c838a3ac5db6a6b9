import ./choices { Choices }
import ./grid { Spot, corner, spot }
import ./plan { Stop, stop }
import ./village { district, serve, stops_today }

fn offered(name: Str, stops: [Stop], forbidden: [Spot] = []) -> List<Offer> {
  service = serve(stops, forbidden)
  it = service.assignments.first_where(it => it.family.name == name)
    else panic("there's no such family")
  stops_for(it, service, district.plan)
}

fn walks_of(offers: [Offer]) -> List<(Int, Int, Int)> {
  offers.map(it => (it.trip.walk.stop.avenue, it.trip.walk.stop.street, it.trip.walk.lots()))
}

test "stops are offered nearest first, with today's, the northerly and the westerly winning ties" {
  stops = stops_today + [stop(2, 1, :one), stop(4, 0, :one), stop(2, 0, :one), stop(1, 0, :one)]
  expect walks_of(offered("Middle", stops))
    == [(3, 0, 2), (2, 0, 2), (1, 0, 6), (4, 0, 6), (2, 1, 6), (0, 0, 10)]
}

test "a stop is offered only within a safe walk of a mile" {
  stops = [stop(4, 0, :one), stop(5, 0, :one)]
  expect walks_of(offered("Far", stops)) == [(5, 0, 19)]
  expect offered("Far", stops, forbidden: [spot(22, 0)]) == []
}

test "an offer's load counts the family once, whichever bus it's on now" {
  expect offered("Middle", stops_today).map(it => it.load) == [24, 3]
  expect offered("West", stops_today).map(it => it.load) == [1, 25]
  expect offered("Far", stops_today + [stop(5, 0, :one)]).map(it => it.load) == [4]
}

test "only a stop beyond the limit needs consent, which is for just that walk" {
  [near, far] = offered("East", stops_today) else panic("there are two stops")
  expect near.choice(has_consent: each(true, false)) == Choice { stop: corner(3, 0) }
  expect far.choice(has_consent: false) is none
  expect far.choice(has_consent: true) == Choice { stop: corner(0, 0), agreed: 13 }
}

fn moves(stops: [Stop], choices: Choices = Map()) -> List<(Text, Int, Int)> {
  moves_off(:two, serve(stops, choices: choices), district.plan)
    .map(it => (it.family.name, it.trip.call.corner.avenue, it.added_lots))
}

test "each family's move is to its nearest stop on another bus, with the least added walk first" {
  expect moves([stop(1, 0, :two), stop(0, 0, :one), stop(3, 0, :two), stop(5, 0, :three)])
    == [("East", 5, 6), ("Middle", 0, 8)]
  expect moves([stop(3, 0, :two), stop(2, 1, :one), stop(4, 1, :three)])
    == [("West", 2, 0), ("Middle", 2, 4), ("East", 4, 6)]
  expect moves([stop(3, 0, :two), stop(3, 1, :one)]) == [("East", 3, 4), ("Middle", 3, 4)]
}

test "a move needs a seat for every child, and a walk within the limit" {
  // With Far's three children, bus 4 is a seat short for East's 22.
  expect moves([stop(3, 0, :two), stop(4, 0, :four), stop(10, 0, :four)]) == [("Middle", 4, 4)]
  expect moves([stop(0, 0, :two), stop(3, 0, :two), stop(4, 0, :four)]).has(("East", 4, 2))
  expect moves(stops_today) == [("Middle", 0, 8)]
}

test "a family is left where it has chosen to be, unless that choice is on hold" {
  expect moves(stops_today, Map.of([3], it => (Text("Middle"), Choice { stop: corner(it, 0) })))
    == []
  expect moves(stops_today, Map.of([2], it => (Text("Middle"), Choice { stop: corner(it, 0) })))
    == [("Middle", 0, 8)]
}
