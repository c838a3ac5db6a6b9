// Finds the shortest safe walk from a doorstep to a bus stop.
//
// The search spreads out from all the stops at once, a lot at a time, and leaves a signpost on each
// spot that it reaches. A child's walk is then a matter of following the signposts.
import json { Json }
import ./grid { Corner, Spot, are_adjacent }

// The longest walk that a child may be given, in lots. Twenty lots are a mile.
pub const max_limit = 20
pub type Limit = Int where 0 <= it <= max_limit

pub data WalkRules { forbidden: Set<Spot>, limit: Limit }
pub WalkRules is Json

pub fn WalkRules.toggle(edit self, crossing: Spot) {
  if @forbidden.has(crossing) { @forbidden.swap_remove(crossing) } else { @forbidden.add(crossing) }
}

// `path` has every spot from the doorstep to the stop, including both.
pub data Walk { stop: Corner, path: List<Spot> }

pub fn Walk.lots(self) -> Int { @path.size - 1 }

// Whether a child may be asked to take this path. It keeps to the roads, skips no spot, touches no
// forbidden crossing, and is within the limit.
pub spec fn is_allowed(path: [Spot], door: Spot, stop: Corner, rules: WalkRules) -> Bool {
  1 <= path.size <= rules.limit + 1
    and path[0] == door
    and path[path.size - 1] == stop.spot()
    and (every place in path { place.is_on_road() and not rules.forbidden.has(place) })
    and (every i in 1..path.size { are_adjacent(path[i - 1], path[i]) })
}

// If there's an allowed path to any of the stops, then a walk was found, and it's no longer.
pub spec fn is_shortest(found: Walk?, door: Spot, stops: [Corner], rules: WalkRules) -> Bool {
  every stop in stops {
    every path: List<Spot> {
      if is_allowed(path, door, stop, rules) { found is some(walk) and walk.path.size <= path.size }
    }
  }
}

fn WalkRules.is_open(self, place: Spot) -> Bool { place.is_on_road() and not @forbidden.has(place) }

// The nearest stop is `lots` away, by way of `next`.
data Signpost { stop: Corner, lots: Size, next: Spot }

// Each signpost stands at its stop, or points to one that's a lot nearer to it.
spec fn lead_to_stops(posts: Map<Spot, Signpost>, stops: [Corner], rules: WalkRules) -> Bool {
  every place, post in posts {
    rules.is_open(place)
      and stops.has(post.stop)
      and if post.lots == 0 {
        place == post.stop.spot()
      } else {
        are_adjacent(place, post.next)
          and posts.get(post.next) is some(ahead)
          and ahead.stop == post.stop
          and ahead.lots == post.lots - 1
      }
  }
}

spec fn is_within(posts: Map<Spot, Signpost>, place: Spot, lots: Int) -> Bool {
  posts.get(place) is some(post) and post.lots <= lots
}

// The search has gone on from `place` in every direction that's open.
spec fn has_spread(posts: Map<Spot, Signpost>, place: Spot, lots: Int, rules: WalkRules) -> Bool {
  every other: Spot {
    if are_adjacent(place, other) and rules.is_open(other) { is_within(posts, other, lots + 1) }
  }
}

pub type Signposts {
  pub readonly stops: List<Corner>,
  pub readonly rules: WalkRules,
  posts: Map<Spot, Signpost>,
}
  claim is_searched(@posts, @stops, @rules, @rules.limit)

// The search began at every stop, and is complete out to `reach` lots.
spec fn is_searched(
  posts: Map<Spot, Signpost>,
  stops: [Corner],
  rules: WalkRules,
  reach: Int,
) -> Bool {
  lead_to_stops(posts, stops, rules)
    and (every stop in stops {
      if rules.is_open(stop.spot()) { is_within(posts, stop.spot(), 0) }
    })
    and (every place, post in posts {
      post.lots <= reach and (post.lots == reach or has_spread(posts, place, post.lots, rules))
    })
}

// Where two stops are equally near, the signposts lead to the one that's listed first.
pub fn Signposts.new(stops: [Corner], rules: WalkRules) -> Signposts {
  claim result.stops == stops and identical(result.rules, rules)

  var posts = mark_stops(stops, rules)
  for reach in 0..rules.limit {
    invariant is_searched(posts, stops, rules, reach)

    widen(edit posts, stops, rules, reach)
  }

  Signposts { stops, rules, posts }
}

fn mark_stops(stops: [Corner], rules: WalkRules) -> Map<Spot, Signpost> {
  claim is_searched(result, stops, rules, 0)

  var posts = Map<Spot, Signpost>()
  for stop in stops {
    invariant every place, post in posts {
      post.lots == 0 and place == post.stop.spot() and rules.is_open(place) and stops.has(post.stop)
    }

    place = stop.spot()
    if rules.is_open(place) { posts[place] = Signpost { stop, lots: 0, next: place } }
  }

  posts
}

fn widen(edit posts: Map<Spot, Signpost>, stops: [Corner], rules: WalkRules, reach: Size) {
  proved require is_searched(posts, stops, rules, reach)
  claim is_searched(posts, stops, rules, reach + 1)

  edge = posts.filter((_, post) => post.lots == reach)
  for place, post in edge {
    invariant lead_to_stops(posts, stops, rules) and only_adds(old posts, posts, reach + 1)
    invariant every done, _ in edge { _rest.has(done) or has_spread(posts, done, reach, rules) }

    spread(edit posts, place, post, rules)
  }

  prove every place, post in old posts {
    if post.lots < reach { has_spread(posts, place, post.lots, rules) }
  }

  prove every place, post in old posts {
    if post.lots == reach { edge.has(place) and has_spread(posts, place, reach, rules) }
  }
}

// Every signpost is still there, and the new ones are `lots` from their stops.
spec fn only_adds(before: Map<Spot, Signpost>, after: Map<Spot, Signpost>, lots: Int) -> Bool {
  (every place, post in before { after.get(place) == post })
    and (every place, post in after { before.has(place) or post.lots == lots })
}

fn spread(edit posts: Map<Spot, Signpost>, place: Spot, post: Signpost, rules: WalkRules) {
  proved require every _, near in posts { near.lots <= post.lots + 1 }
  claim has_spread(posts, place, post.lots, rules)
  claim every other, kept in old posts { posts.get(other) == kept }
  claim every other, added in posts {
    (old posts).has(other)
      or (are_adjacent(other, place)
        and rules.is_open(other)
        and added.stop == post.stop
        and added.lots == post.lots + 1
        and added.next == place)
  }

  for at, other in place.neighbors() {
    invariant every done in place.neighbors()[..at] { posts.has(done) or not rules.is_open(done) }
    invariant every _, near in posts { near.lots <= post.lots + 1 }

    if rules.is_open(other) and not posts.has(other) {
      posts[other] = Signpost { stop: post.stop, lots: post.lots + 1, next: place }
    }
  }
}

pub fn Signposts.walk_from(self, door: Spot) -> Walk? {
  claim if result is some(walk) {
    @stops.has(walk.stop) and is_allowed(walk.path, door, walk.stop, @rules)
  }

  claim is_shortest(result, door, @stops, @rules)

  prove every stop in @stops {
    every path: List<Spot> {
      if is_allowed(path, door, stop, @rules) { is_within(@posts, door, path.size - 1) }
    }
  } by {
    reaches_along(self, path, door, stop, 0)
  }

  first = try @posts.get(door)
  var post = first
  var path: List<Spot> = [door]
  while post.lots > 0 {
    invariant path.size == 1 + first.lots - post.lots and path.size >= 1 and post.stop == first.stop
    invariant path[0] == door and @posts.get(path[path.size - 1]) == post
    invariant every place in path { @rules.is_open(place) }
    invariant every i in 1..path.size { are_adjacent(path[i - 1], path[i]) }

    path.push(post.next)
    post = @posts.get(post.next) else panic("a signpost points nowhere")
  }

  Walk { stop: post.stop, path }
}

// The search reaches each spot of an allowed path, by induction from the stop's end.
proof fn reaches_along(signs: Signposts, path: [Spot], door: Spot, stop: Corner, at: Size) {
  claim if is_allowed(path, door, stop, signs.rules) and signs.stops.has(stop) and at < path.size {
    is_within(signs.posts, path[at], path.size - 1 - at)
  }

  if at + 1 < path.size { reaches_along(signs, path, door, stop, at + 1) }
}
