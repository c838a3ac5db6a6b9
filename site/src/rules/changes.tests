import ./grid { corner }
import ./plan { stop }

fn kinds(current: [Stop], proposed: [Stop]) -> List<Kind> {
  recognize(Plan(current), Plan(proposed)).map(change => change.kind())
}

test "the same stops in another order are no change" {
  expect kinds([stop(1, 1, :one), stop(2, 1, :two)], [stop(2, 1, :two), stop(1, 1, :one)]) == []
}

test "a stop that turns up within two blocks has moved, and one farther off is another stop" {
  expect kinds([stop(1, 1, :one)], [stop(2, 2, :one)]) == [:moved]
  expect kinds([stop(1, 1, :one)], [stop(3, 2, :one)]) == [:removed, :added]
}

test "a stop that another bus takes over is transferred, even if it also moves" {
  expect kinds([stop(1, 1, :one)], [stop(1, 1, :two)]) == [:transferred]
  expect kinds([stop(1, 1, :one)], [stop(1, 2, :two)]) == [:transferred]
}

test "stops merge into a new one between them, or into one that stays" {
  (west, middle, east) = (stop(1, 1, :one), stop(2, 1, :one), stop(3, 1, :one))
  expect recognize(Plan([west, east]), Plan([middle]))
    == [Change { before: [west, east], after: middle }]
  expect recognize(Plan([west, east]), Plan([east]))
    == [Change { before: [west, east], after: east }]
  expect kinds([west, east], [east]) == [:merged]
}

test "a closed stop is matched with a new one on its own bus before a nearer one" {
  (closed, kept) = (stop(1, 1, :one), stop(0, 1, :one))
  expect kinds([closed, kept], [kept, stop(2, 1, :two), stop(1, 3, :one)]) == [:moved, :added]
}

fn moved(current: [Stop], proposed: [Stop]) -> List<(Corner, Corner)> {
  destinations(Plan(current), Plan(proposed)).map((from, to) => (from, to))
}

test "a stop has a destination if it moves or merges away, to whichever bus" {
  (west, middle, east) = (corner(1, 1), corner(2, 1), corner(3, 1))
  both = [stop(1, 1, :one), stop(3, 1, :one)]
  expect moved([stop(1, 1, :one)], [stop(2, 1, each(Bus.one, Bus.two))]) == [(west, middle)]
  expect moved(both, [stop(2, 1, :two)]) == [(west, middle), (east, middle)]
  expect moved(both, [stop(3, 1, :one)]) == [(west, east)]
}

test "a stop has no destination if it's removed, or only changes its bus" {
  expect moved([stop(1, 1, :one)], [stop(3, 2, :one)]) == []
  expect moved([stop(1, 1, :one)], [stop(1, 1, :two), stop(2, 1, :one)]) == []
}

test "accepting every change gives the proposal" (current: Plan, proposed: Plan) {
  expect revise(current, proposed, recognize(current, proposed)) == proposed
}

test "accepting one change does just what it says" (current: Plan, proposed: Plan) {
  for change in recognize(current, proposed) {
    var expected = copy current
    for closed in change.before {
      expect expected.stops.swap_remove(closed.corner) == closed.bus
    }

    if change.after is some(opened) { expected.stops[opened.corner] = opened.bus }
    expect revise(current, proposed, [change]) == expected and expected != current
  }
}
