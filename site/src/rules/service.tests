import ./assigning { count_children }
import ./choices { Arrangement, Choice }
import ./grid { Spot, corner, spot }
import ./plan { Bus, Stop, stop }
import ./walks { Limit }
import ./village { serve, stops_today }

fn names(assignments: [Assignment]) -> List<Text> { assignments.map(it => it.family.name) }

test "each family boards at its nearest stop, or is listed as unserved" {
  service = serve(stops_today)
  expect names(service.boarding_at(corner(0, 0))) == ["West"]
  expect names(service.boarding_at(corner(3, 0))) == ["Middle", "East"]
  expect names(service.unserved()) == ["Far"]
}

test "with no stops, everyone is unserved" { expect count_children(serve([]).unserved()) == 28 }

test "a forbidden crossing puts a family on another bus" {
  service = serve(stops_today, forbidden: [spot(11, 0)])
  expect names(service.boarding_at(corner(0, 0))) == ["West", "Middle"]
  expect (service.load(:one), service.load(:two)) == (3, 22)
}

test "a family isn't sent to a new stop that's only as near as its own" {
  expect serve(stops_today + [stop(2, 0, :one)]).boarding_at(corner(2, 0)) == []
}

test "of two new stops that are equally near, the northerly wins, and then the westerly" {
  expect names(serve([stop(2, 1, :one), stop(4, 0, :two)]).boarding_at(corner(4, 0)))
    == ["Middle", "East"]
  expect names(serve([stop(4, 0, :one), stop(1, 0, :two)]).boarding_at(corner(1, 0)))
    == ["West", "Middle"]
}

test "a bus with every seat taken isn't overloaded, but one more child overloads it" {
  expect serve(stops_today).load(:two) == 24 and serve(stops_today).overloaded() == []
  expect serve([stop(3, 0, :two)]).overloaded() == [:two]
}

// West lives 1 lot from the first of today's stops, 11 from the second, and 15 from (4, 0).
fn west(
  stops: [Stop],
  avenue: grid.Avenue,
  agreed: Limit? = none,
  forbidden: [Spot] = [],
) -> Assignment {
  choice = Choice { stop: corner(avenue, 0), agreed }
  serve(stops, forbidden, choices: Map.of([choice], it => (Text("West"), it))).assignments[0]
}

test "a family boards at its chosen stop, whichever bus calls there" {
  expect west(stops_today, 3).trip?.call.bus == :two
    and is_in_force(west(stops_today, 3).arrangement)
  expect west([stop(0, 0, :one), stop(3, 0, :four)], 3).trip?.call.bus == :four
  expect is_in_force(west(stops_today, 0).arrangement)
  expect not is_in_force(serve(stops_today).assignments[0].arrangement)
}

test "a choice follows a stop that moves, past a nearer one and to whichever bus" {
  bus = each(Bus.two, Bus.four)
  it = west([stop(0, 0, :one), stop(2, 0, bus)], 3)
  expect it.arrangement
    == Arrangement { choice: Choice { stop: corner(3, 0) }, status: :followed(corner(2, 0)) }
  expect it.trip?.call.corner == corner(2, 0) and it.trip?.call.bus == bus
}

test "a choice is held as closed if its stop is removed, or moves beyond a safe walk" {
  // The detour to (2, 0) is 15 lots.
  (stops, forbidden) = each(
    ([stop(0, 0, :one), stop(0, 1, :two)], List<Spot>()),
    ([stop(0, 0, :one), stop(4, 0, :two)], List<Spot>()),
    ([stop(0, 0, :one), stop(2, 0, :two)], List.filled(1, spot(6, 0))),
  )
  it = west(stops, 3, forbidden: forbidden)
  expect it.arrangement
    == Arrangement { choice: Choice { stop: corner(3, 0) }, status: :on_hold(:closed) }
  expect it.trip == serve(stops, forbidden).assignments[0].trip
}

test "consent to one corner is no consent to the corner that its stop moves to" {
  expect west([stop(0, 0, :one), stop(4, 0, :two)], 3, agreed: 20).arrangement?.status
    == :on_hold(:closed)
  expect west([stop(0, 0, :one), stop(2, 0, :two)], 3, agreed: 20).trip?.walk.lots() == 7
}

test "the permitted walk is the greater of the limit and what the parent agreed to" {
  stops = stops_today + [stop(4, 0, :three)]
  expect west(stops, 4).arrangement?.status == :on_hold(:too_far(12))
  expect west(stops, 4, agreed: 14).arrangement?.status == :on_hold(:too_far(14))
  expect west(stops, 4, agreed: 15).trip?.walk.lots() == 15
  expect west(stops, 3, agreed: 2).trip?.walk.lots() == 11
}

test "consent opens no crossing, and allows no longer walk to any other stop" {
  closed = [spot(6, 0)]
  expect west(stops_today, 3, agreed: 18, forbidden: closed).arrangement?.status
    == :on_hold(:too_far(18))
  expect west(stops_today, 3, agreed: 19, forbidden: closed).trip?.walk.lots() == 19
  expect west([stop(4, 0, :one)], 3, agreed: 20).trip is none
}
