// Finds the shortest safe walk from a doorstep to a bus stop.
//
// The search spreads out from all the stops at once, a lot at a time, and leaves a signpost on each
// spot that it reaches. A child's walk is then a matter of following the signposts.
import json { Json }
import ./grid { Corner, Spot, are_adjacent }

// The longest walk that a child may be given, in lots. Twenty lots are a mile.
pub const max_limit = 20
pub type Limit = Int where 0 <= it <= max_limit

pub data WalkRules { forbidden: Set<Spot>, limit: Limit }
pub WalkRules is Json

pub fn WalkRules.set_guard(edit self, crossing: Spot, is_guarded: Bool) {
  claim @limit == old @limit
  claim every it: Spot {
    @forbidden.has(it) == if it == crossing { not is_guarded } else { (old @forbidden).has(it) }
  }

  if is_guarded { @forbidden.swap_remove(crossing) } else { @forbidden.add(crossing) }
}

// `path` has every spot from the doorstep to the stop, including both.
pub data Walk { stop: Corner, path: List<Spot> }
pub Walk is Json

pub fn Walk.lots(self) -> Int { @path.size - 1 }

// Whether a child may be asked to take this path. It keeps to the roads, skips no spot, touches no
// forbidden crossing, and is within the limit.
pub spec fn is_allowed(path: [Spot], door: Spot, stop: Corner, rules: WalkRules) -> Bool {
  1 <= path.size <= rules.limit + 1
    and path[0] == door
    and path[path.size - 1] == stop.spot()
    and (every place in path { place.is_on_road() and not rules.forbidden.has(place) })
    and (every i in 1..path.size { are_adjacent(path[i - 1], path[i]) })
}

// If there's an allowed path to any of the stops, then a walk was found, and it's no longer.
pub spec fn is_shortest(found: Walk?, door: Spot, stops: [Corner], rules: WalkRules) -> Bool {
  every stop in stops {
    every path: List<Spot> {
      if is_allowed(path, door, stop, rules) { found is some(walk) and walk.path.size <= path.size }
    }
  }
}

// Of the stops that are just as near as the one that the walk goes to, none is listed before it.
pub spec fn is_first_of_equals(walk: Walk, door: Spot, stops: [Corner], rules: WalkRules) -> Bool {
  every stop in stops {
    every path: List<Spot> {
      if is_allowed(path, door, stop, rules) and path.size == walk.path.size {
        rank(walk.stop, stops) <= rank(stop, stops)
      }
    }
  }
}

pub spec fn rank(stop: Corner, stops: [Corner]) -> Int { stops.find(stop) else stops.size }

fn WalkRules.is_open(self, place: Spot) -> Bool { place.is_on_road() and not @forbidden.has(place) }

// The nearest stop is `lots` away, by way of `next`.
data Signpost { stop: Corner, lots: Size, next: Spot }

// Each signpost stands at its stop, or points to one that's a lot nearer to it.
spec fn lead_to_stops(posts: Map<Spot, Signpost>, stops: [Corner], rules: WalkRules) -> Bool {
  every place, post in posts {
    rules.is_open(place)
      and stops.has(post.stop)
      and if post.lots == 0 {
        place == post.stop.spot()
      } else {
        are_adjacent(place, post.next)
          and posts.get(post.next) is some(ahead)
          and ahead.stop == post.stop
          and ahead.lots == post.lots - 1
      }
  }
}

spec fn is_within(posts: Map<Spot, Signpost>, place: Spot, lots: Int) -> Bool {
  posts.get(place) is some(post) and post.lots <= lots
}

// The search has gone on from `place` in every direction that's open.
spec fn has_spread(posts: Map<Spot, Signpost>, place: Spot, lots: Int, rules: WalkRules) -> Bool {
  every other: Spot {
    if are_adjacent(place, other) and rules.is_open(other) { is_within(posts, other, lots + 1) }
  }
}

pub type Signposts {
  pub readonly stops: List<Corner>,
  pub readonly rules: WalkRules,
  posts: Map<Spot, Signpost>,
}
  claim is_searched(@posts, @stops, @rules, @rules.limit)
  claim favor_first(@posts, @stops)

// The search began at every stop, and is complete out to `reach` lots.
spec fn is_searched(
  posts: Map<Spot, Signpost>,
  stops: [Corner],
  rules: WalkRules,
  reach: Int,
) -> Bool {
  lead_to_stops(posts, stops, rules)
    and (every stop in stops {
      if rules.is_open(stop.spot()) { is_within(posts, stop.spot(), 0) }
    })
    and (every place, post in posts {
      post.lots <= reach and (post.lots == reach or has_spread(posts, place, post.lots, rules))
    })
}

// No neighbor that's a lot nearer to its stop leads to one that's listed earlier.
spec fn favor_first(posts: Map<Spot, Signpost>, stops: [Corner]) -> Bool {
  every place, post in posts {
    every other, near in posts {
      if are_adjacent(other, place) and post.lots == near.lots + 1 {
        rank(post.stop, stops) <= rank(near.stop, stops)
      }
    }
  }
}

// Signposts at the same distance were put up in the order of their stops. That's what settles ties.
spec fn are_in_turn(posts: [Signpost], stops: [Corner]) -> Bool {
  every j in 0..posts.size {
    every i in 0..j {
      posts[i].lots != posts[j].lots or rank(posts[i].stop, stops) <= rank(posts[j].stop, stops)
    }
  }
}

// No signpost that's `lots` from its stop leads to one that's listed after `stop`.
spec fn is_turn_of(stop: Corner, lots: Int, posts: Map<Spot, Signpost>, stops: [Corner]) -> Bool {
  every _, post in posts {
    post.lots != lots or rank(post.stop, stops) <= rank(stop, stops)
  }
}

// Where two stops are equally near, the signposts lead to the one that's listed first.
pub fn Signposts.new(stops: [Corner], rules: WalkRules) -> Signposts {
  claim result.stops == stops and identical(result.rules, rules)

  var posts = mark_stops(stops, rules)
  for reach in 0..rules.limit {
    // Each round reaches one lot farther.
    invariant is_searched(posts, stops, rules, reach)

    widen(edit posts, stops, rules, reach)
  }

  Signposts { stops, rules, posts }
}

fn mark_stops(stops: [Corner], rules: WalkRules) -> Map<Spot, Signpost> {
  claim is_searched(result, stops, rules, 0)
  claim are_in_turn(result.values(), stops) and favor_first(result, stops)

  var posts = Map<Spot, Signpost>()
  for at, stop in stops {
    invariant every _, post in posts { rank(post.stop, stops) < at }
    invariant every done in stops[..at] { posts.has(done.spot()) or not rules.is_open(done.spot()) }
    invariant are_in_turn(posts.values(), stops)
    invariant every place, post in posts {
      post.lots == 0 and place == post.stop.spot() and rules.is_open(place) and stops.has(post.stop)
    }

    place = stop.spot()
    if rules.is_open(place) { posts[place] = Signpost { stop, lots: 0, next: place } }
  }

  posts
}

fn widen(edit posts: Map<Spot, Signpost>, stops: [Corner], rules: WalkRules, reach: Size) {
  proved require is_searched(posts, stops, rules, reach) and reach < rules.limit
  proved require are_in_turn(posts.values(), stops) and favor_first(posts, stops)
  claim is_searched(posts, stops, rules, reach + 1)
  claim are_in_turn(posts.values(), stops) and favor_first(posts, stops)

  edge = edge_of(posts, reach)
  for at, entry in edge {
    invariant lead_to_stops(posts, stops, rules) and only_adds(old posts, posts, reach + 1)
    invariant every done in edge[..at] { has_spread(posts, done.key, reach, rules) }
    invariant every later in edge[at..] { is_turn_of(later.value.stop, reach + 1, posts, stops) }
    invariant are_in_turn(posts.values(), stops)
    invariant favor_first(posts, stops)

    // The edge is in turn, so the signposts of every earlier stop have already spread.
    prove every i, it in edge {
      i < at or rank(entry.value.stop, stops) <= rank(it.value.stop, stops)
    }

    prove every it in edge {
      has_spread(posts, it.key, reach, rules)
        or rank(entry.value.stop, stops) <= rank(it.value.stop, stops)
    }

    prove every place, post in posts { post.lots != reach or (old posts).get(place) == post }
    prove every place, post in old posts {
      if post.lots == reach {
        has_spread(posts, place, reach, rules)
          or rank(entry.value.stop, stops) <= rank(post.stop, stops)
      }
    }

    spread(edit posts, entry.key, entry.value, stops, rules)
  }

  prove every place, post in old posts {
    if post.lots < reach { has_spread(posts, place, post.lots, rules) }
  }

  prove every place, post in old posts {
    if post.lots == reach { has_spread(posts, place, reach, rules) }
  }
}

fn edge_of(posts: Map<Spot, Signpost>, reach: Size) -> List<MapEntry<Spot, Signpost>> {
  claim every it in result { posts.get(it.key) == it.value and it.value.lots == reach }
  claim every place, post in posts {
    post.lots != reach or any it in result { it.key == place }
  }

  claim every stops: List<Corner> {
    if are_in_turn(posts.values(), stops) {
      every j in 0..result.size {
        every i in 0..j {
          rank(result[i].value.stop, stops) <= rank(result[j].value.stop, stops)
        }
      }
    }
  }

  posts.entry_list().filter(it => it.value.lots == reach)
}

// Every signpost is still there, and the new ones are `lots` from their stops.
spec fn only_adds(before: Map<Spot, Signpost>, after: Map<Spot, Signpost>, lots: Int) -> Bool {
  (every place, post in before { after.get(place) == post })
    and (every place, post in after { before.has(place) or post.lots == lots })
}

fn spread(
  edit posts: Map<Spot, Signpost>,
  place: Spot,
  post: Signpost,
  stops: [Corner],
  rules: WalkRules,
) {
  proved require place.is_on_road() and post.lots < max_limit
  proved require every _, near in posts { near.lots <= post.lots + 1 }
  proved require are_in_turn(posts.values(), stops) and favor_first(posts, stops)
  proved require is_turn_of(post.stop, post.lots + 1, posts, stops)
  proved require every other, rival in posts {
    if rival.lots == post.lots and rank(rival.stop, stops) < rank(post.stop, stops) {
      has_spread(posts, other, post.lots, rules)
    }
  }

  claim are_in_turn(posts.values(), stops) and favor_first(posts, stops)
  claim never panics
  claim has_spread(posts, place, post.lots, rules)
  claim every other, kept in old posts { posts.get(other) == kept }
  claim every other, added in posts {
    (old posts).has(other)
      or (are_adjacent(other, place)
        and rules.is_open(other)
        and added.stop == post.stop
        and added.lots == post.lots + 1
        and added.next == place)
  }

  for at, other in place.neighbors() {
    invariant are_in_turn(posts.values(), stops) and favor_first(posts, stops)
    invariant is_turn_of(post.stop, post.lots + 1, posts, stops)
    invariant only_adds(old posts, posts, post.lots + 1)
    invariant every done in place.neighbors()[..at] { posts.has(done) or not rules.is_open(done) }
    invariant every _, near in posts { near.lots <= post.lots + 1 }

    if rules.is_open(other) and not posts.has(other) {
      // If a neighbor led to an earlier stop, it would have taken this spot already.
      prove every beside, rival in old posts {
        if are_adjacent(beside, other) and rival.lots == post.lots {
          rank(post.stop, stops) <= rank(rival.stop, stops)
        }
      }

      posts[other] = Signpost { stop: post.stop, lots: post.lots + 1, next: place }
    }
  }
}

pub fn Signposts.walk_from(self, door: Spot) -> Walk? {
  claim if result is some(walk) {
    @stops.has(walk.stop) and is_allowed(walk.path, door, walk.stop, @rules)
  }

  claim is_shortest(result, door, @stops, @rules)
  claim if result is some(walk) { is_first_of_equals(walk, door, @stops, @rules) }

  prove every stop in @stops {
    every path: List<Spot> {
      if is_allowed(path, door, stop, @rules) { is_within(@posts, door, path.size - 1) }
    }
  } by {
    reaches_along(self, path, door, stop, 0)
  }

  first = try @posts.get(door)
  prove every stop in @stops {
    every other: List<Spot> {
      if is_allowed(other, door, stop, @rules) and other.size == first.lots + 1 {
        rank(first.stop, @stops) <= rank(stop, @stops)
      }
    }
  } by {
    wins_ties_along(self, other, door, stop, 0)
  }

  var post = first
  var path: List<Spot> = [door]
  while post.lots > 0 {
    invariant path.size == 1 + first.lots - post.lots and path.size >= 1 and post.stop == first.stop
    invariant path[0] == door and @posts.get(path[path.size - 1]) == post
    invariant every place in path { @rules.is_open(place) }
    invariant every i in 1..path.size { are_adjacent(path[i - 1], path[i]) }

    path.push(post.next)
    post = @posts.get(post.next) else panic("a signpost points nowhere")
  }

  Walk { stop: post.stop, path }
}

// The shortest safe walk to one particular stop.
pub fn walk_to(stop: Corner, door: Spot, rules: WalkRules) -> Walk? {
  claim if result is some(walk) {
    walk.stop == stop and is_allowed(walk.path, door, stop, rules)
  }

  claim is_shortest_to(result, door, stop, rules)

  Signposts([stop], rules).walk_from(door)
}

pub spec fn is_shortest_to(found: Walk?, door: Spot, stop: Corner, rules: WalkRules) -> Bool {
  every path: List<Spot> {
    if is_allowed(path, door, stop, rules) { found is some(walk) and walk.path.size <= path.size }
  }
}

// The search reaches each spot of an allowed path, by induction from the stop's end.
proof fn reaches_along(signs: Signposts, path: [Spot], door: Spot, stop: Corner, at: Int) {
  claim if is_allowed(path, door, stop, signs.rules)
      and signs.stops.has(stop)
      and 0 <= at < path.size {
    is_within(signs.posts, path[at], path.size - 1 - at)
  }

  if at + 1 < path.size { reaches_along(signs, path, door, stop, at + 1) }
}

// Where the rest of an allowed path is as short as the signposts' way, their stop isn't listed
// later.
proof fn wins_ties_along(signs: Signposts, path: [Spot], door: Spot, stop: Corner, at: Int) {
  claim if is_allowed(path, door, stop, signs.rules)
      and signs.stops.has(stop)
      and 0 <= at < path.size {
    if signs.posts.get(path[at]) is some(post) and post.lots == path.size - 1 - at {
      rank(post.stop, signs.stops) <= rank(stop, signs.stops)
    }
  }

  if at + 1 < path.size {
    reaches_along(signs, path, door, stop, at + 1)
    wins_ties_along(signs, path, door, stop, at + 1)
    if is_allowed(path, door, stop, signs.rules) and signs.stops.has(stop) and at >= 0 {
      ahead = signs.posts[path[at + 1]]
      prove are_adjacent(path[at + 1], path[at]) and signs.rules.is_open(path[at])
      prove has_spread(signs.posts, path[at + 1], ahead.lots, signs.rules)
    }
  }
}
