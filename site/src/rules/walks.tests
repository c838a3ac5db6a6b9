import ./grid { corner, spot }

fn walk(door: Spot, stops: [Corner], forbidden: [Spot] = [], limit: Limit = 20) -> Walk? {
  Signposts(stops, WalkRules { forbidden: Set.of(forbidden), limit }).walk_from(door)
}

test "a child walks along the road to the nearest stop" {
  found = walk(spot(5, 0), [corner(0, 0), corner(2, 0)])
  expect found?.stop == corner(2, 0)
  expect found?.path == [spot(5, 0), spot(6, 0), spot(7, 0), spot(8, 0)]
}

test "a forbidden crossing sends a child to a farther stop, or round the block" {
  expect walk(spot(5, 0), [corner(0, 0), corner(2, 0)], forbidden: [spot(6, 0)])?.stop
    == corner(0, 0)
  expect walk(spot(5, 0), [corner(2, 0)], forbidden: [spot(6, 0)])?.lots() == 13
}

test "a walk may be as long as the limit, and no longer" {
  expect walk(spot(5, 0), [corner(0, 0)], limit: 5)?.lots() == 5
  expect walk(spot(5, 0), [corner(0, 0)], limit: 4) is none
  expect walk(spot(0, 0), [corner(0, 0)], limit: 0)?.lots() == 0
}

test "there's no walk with no stops, or from a door that's shut in" {
  expect walk(spot(5, 0), []) is none
  expect walk(spot(5, 0), [corner(0, 0)], forbidden: [spot(4, 0), spot(6, 0)]) is none
}

test "of two stops that are equally near, the first listed is chosen" {
  expect walk(spot(6, 4), [corner(0, 0), corner(3, 2)])?.stop == corner(0, 0)
  expect walk(spot(6, 4), [corner(3, 2), corner(0, 0)])?.stop == corner(3, 2)
}
