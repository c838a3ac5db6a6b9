// Compares two services from each doorstep, and decides who gets a notice.
import ./plan { Bus }
import ./service { Family, Service, Trip }

pub type Comparison { pub readonly before: Service, pub readonly after: Service }
  where before.assignments.size == after.assignments.size
  // Trips are paired by position, so in any other order a family would be told another's trip.
  claim have_same_families(@before, @after)

pub spec fn have_same_families(before: Service, after: Service) -> Bool {
  before.assignments.map(it => it.family) == after.assignments.map(it => it.family)
}

pub fn Comparison.new(take before: Service, take after: Service) -> Comparison {
  proved require have_same_families(before, after)
  claim identical(result.before, before) and identical(result.after, after)

  Comparison { before, after }
}

pub data Impact { family: Family, before: Trip?, after: Trip? }

pub fn Comparison.impacts(self) -> List<Impact> {
  claim result.size == @before.assignments.size
  claim every i in 0..result.size {
    result[i].family == @before.assignments[i].family
      and result[i].family == @after.assignments[i].family
      and result[i].before == @before.assignments[i].trip
      and result[i].after == @after.assignments[i].trip
  }

  List.filled_by(@before.assignments.size, i => {
    was = @before.assignments[i]
    Impact { family: was.family, before: was.trip, after: @after.assignments[i].trip }
  })
}

pub fn Impact.needs_notice(self) -> Bool { @before?.call != @after?.call }

pub fn Comparison.notices(self) -> List<Impact> {
  claim result == @impacts().filter(it => is_changed(it.before, it.after))

  @impacts().filter(it => it.needs_notice())
}

// The stop, the bus or the pickup time is different, which includes gaining or losing them.
spec fn is_changed(before: Trip?, after: Trip?) -> Bool {
  was = before else return after is not none
  now = after else return true
  was.call.corner != now.call.corner
    or was.call.bus != now.call.bus
    or was.call.pickup != now.call.pickup
}

// A family that hears nothing can go to its old stop at its old time, and its old bus will come.
pub proof fn silence_is_safe(comparison: Comparison, impact: Impact) {
  require comparison.impacts().has(impact) and not comparison.notices().has(impact)
  claim if impact.before is some(trip) { comparison.after.calls.get(trip.call.corner) == trip.call }
}

// What matters most about an impact, from the worst to the least.
pub table Effect | label: Str {
  stranded       | "Loses the bus"
  farther        | "Walks farther"
  rescheduled    | "New stop, bus or time"
  nearer         | "Walks less"
  gained         | "Gains a bus"
  unserved       | "Unserved"
  same           | "No change"
}

pub fn Impact.effect(self) -> Effect {
  if @after is none {
    return if @before is none { :unserved } else { :stranded }
  }

  extra = @growth(:walk) else return :gained
  if extra > 0 { return :farther }
  if extra < 0 { return :nearer }
  if @needs_notice() { :rescheduled } else { :same }
}

// A walk is in lots, and the rest are in minutes. The wait is the one at school, before the bell.
pub table Measure | label: Str {
  walk            | "Walk"
  pickup          | "Pickup"
  ride            | "Ride"
  wait            | "Wait for bell"
}

pub fn Measure.of(self, trip: Trip) -> Int {
  match self {
    :walk => trip.walk.lots()
    :pickup => trip.call.pickup
    :ride => trip.call.ride_minutes()
    :wait => trip.call.bus.minutes_early
  }
}

// This is none unless the family has a bus both before and after.
pub fn Impact.growth(self, measure: Measure) -> Int? {
  measure.of(try @after) - measure.of(try @before)
}

// How many children have more of a measure, how many have less, and the largest increase.
pub data Tally { more: Int = 0, less: Int = 0, worst: Int = 0 }

pub fn tally(impacts: [Impact], measure: Measure) -> Tally {
  var total = Tally {}
  for impact in impacts {
    growth = impact.growth(measure) else continue
    if growth > 0 { total.more += impact.family.children.size }
    if growth < 0 { total.less += impact.family.children.size }
    total.worst = max(total.worst, growth)
  }

  total
}

pub fn children_with(impacts: [Impact], effect: Effect) -> Int {
  impacts.filter(it => it.effect() == effect).sum(it => it.family.children.size)
}

pub type Warning = strands(children: Int) | overloads(bus: Bus, excess: Int)

// What the router should think twice about. An overload that gets no worse isn't this change's
// doing.
pub fn Comparison.warnings(self) -> List<Warning> {
  var warnings = List<Warning>()
  stranded = children_with(@impacts(), :stranded)
  if stranded > 0 { warnings.push(:strands(stranded)) }
  for bus in @after.overloaded() {
    load = @after.load(bus)
    if load > @before.load(bus) { warnings.push(:overloads(bus, load - bus.seats)) }
  }

  warnings
}
