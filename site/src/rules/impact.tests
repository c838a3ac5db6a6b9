import ./choices { Choice }
import ./grid { Spot, spot }
import ./plan { Stop, stop }
import ./village { serve, stops_today }

fn change_to(stops: [Stop], forbidden: [Spot] = []) -> Comparison {
  Comparison(serve(stops_today), serve(stops, forbidden))
}

fn notified(comparison: Comparison) -> List<Text> {
  comparison.changed_calls().map(it => it.family.name)
}

fn effects(comparison: Comparison) -> List<Effect> { comparison.impacts().map(it => it.effect()) }

test "nobody is notified when nothing changes" {
  expect notified(change_to(stops_today)) == []
  expect effects(change_to(stops_today)) == [:same, :same, :same, :unserved]
}

test "a moved stop's families are notified, and their children are counted" {
  moved = change_to([stop(0, 0, :one), stop(2, 0, :two)])
  expect notified(moved) == ["Middle", "East"]
  expect effects(moved) == [:same, :rescheduled, :farther, :unserved]
  expect tally(moved.impacts(), :walk) == Tally { more: 22, less: 0, worst: 4 }
  expect tally(moved.impacts(), :ride) == Tally { more: 24, less: 0, worst: 1 }
}

test "a transfer also notifies a family whose pickup alone is a minute earlier" {
  transferred = change_to([stop(0, 0, :one), stop(3, 0, :one)])
  expect notified(transferred) == ["West", "Middle", "East"]
  expect transferred.impacts()[0].growth(:pickup) == -1
  expect tally(transferred.impacts(), :wait) == Tally { more: 0, less: 24, worst: 0 }
}

test "losing or gaining a bus brings a notice" {
  shifted = change_to([stop(0, 0, :one), stop(10, 0, :two)])
  expect notified(shifted) == ["Middle", "East", "Far"]
  expect effects(shifted) == [:same, :farther, :stranded, :gained]
  expect children_with(shifted.impacts(), :gained) == 3
}

test "a longer way round to the same bus brings no notice" {
  stops = [stop(0, 1, :one)]
  detour = Comparison(serve(stops), serve(stops, forbidden: [spot(0, 2)]))
  expect effects(detour)[0] == :farther and notified(detour) == []
}

test "there's a warning when children lose their bus, or an overload gets worse" {
  expect change_to(stops_today).warnings() == []
  expect change_to([stop(0, 0, :one)]).warnings() == [:strands(22)]
  crowded = change_to([stop(3, 0, :two)])
  expect crowded.warnings() == [:overloads(:two, 1)]
  expect Comparison(crowded.after, crowded.after).warnings() == []
}

test "declining is warned of when a change takes children off an overloaded bus" {
  crowded = serve([stop(3, 0, :two)])
  expect Comparison(crowded, serve(stops_today)).reliefs()
    == [Relief { bus: :two, excess: 1, remaining: none }]
  expect Comparison(crowded, crowded).reliefs() == []
  expect Comparison(serve(stops_today), crowded).reliefs() == []

  // Bus 2 is exactly full today, so emptying it eases no overload.
  expect change_to([stop(0, 0, :one)]).reliefs() == []

  packed = serve([stop(3, 0, :two), stop(10, 0, :two)])
  expect Comparison(packed, crowded).reliefs() == [Relief { bus: :two, excess: 4, remaining: 1 }]
}

test "only a choice that was in force is put on hold" {
  choices = Map.of(
    [("West", 3), ("Middle", 0), ("East", 7)],
    it => (Text(it.0), Choice { stop: grid.corner(it.1, 0) }),
  )
  (open, closed) =
    (serve(stops_today, choices: choices), serve([stop(0, 0, :two)], choices: choices))
  expect Comparison(open, closed).put_on_hold().map(it => it.name) == ["West"]
  expect Comparison(closed, open).put_on_hold() == []
  expect Comparison(serve(stops_today), closed).put_on_hold() == []
}
