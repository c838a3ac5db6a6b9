import ./grid { corner, spot }
import ./plan { stop }
import ./village { serve, stops_today }

fn names(assignments: [Assignment]) -> List<Text> { assignments.map(it => it.family.name) }

test "each family boards at its nearest stop, or is listed as unserved" {
  service = serve(stops_today)
  expect names(service.boarding_at(corner(0, 0))) == ["West"]
  expect names(service.boarding_at(corner(3, 0))) == ["Middle", "East"]
  expect names(service.unserved()) == ["Far"]
}

test "with no stops, everyone is unserved" { expect count_children(serve([]).unserved()) == 28 }

test "a forbidden crossing puts a family on another bus" {
  service = serve(stops_today, forbidden: [spot(11, 0)])
  expect names(service.boarding_at(corner(0, 0))) == ["West", "Middle"]
  expect (service.load(:one), service.load(:two)) == (3, 22)
}

test "a family isn't sent to a new stop that's only as near as its own" {
  expect serve(stops_today + [stop(2, 0, :one)]).boarding_at(corner(2, 0)) == []
}

test "of two new stops that are equally near, the northerly wins, and then the westerly" {
  expect names(serve([stop(2, 1, :one), stop(4, 0, :two)]).boarding_at(corner(4, 0)))
    == ["Middle", "East"]
  expect names(serve([stop(4, 0, :one), stop(1, 0, :two)]).boarding_at(corner(1, 0)))
    == ["West", "Middle"]
}

test "a bus with every seat taken isn't overloaded, but one more child overloads it" {
  expect serve(stops_today).load(:two) == 24 and serve(stops_today).overloaded() == []
  expect serve([stop(3, 0, :two)]).overloaded() == [:two]
}
