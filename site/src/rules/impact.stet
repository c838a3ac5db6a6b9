// Compares two services from each doorstep, with the totals and the warnings.
import ./assigning { Trip }
import ./choices { Arrangement, is_in_force }
import ./plan { Bus }
import ./service { Service }
import ./town { Family }

pub type Comparison { pub readonly before: Service, pub readonly after: Service }
  where before.assignments.size == after.assignments.size
  // Trips are paired by position, so in any other order a family would be told another's trip.
  claim have_same_families(@before, @after)

pub spec fn have_same_families(before: Service, after: Service) -> Bool {
  before.assignments.map(it => it.family) == after.assignments.map(it => it.family)
}

pub fn Comparison.new(take before: Service, take after: Service) -> Comparison {
  proved require have_same_families(before, after)
  claim identical(result.before, before) and identical(result.after, after)

  Comparison { before, after }
}

// `arrangement` is what has become of the family's choice afterward.
pub data Impact { family: Family, before: Trip?, after: Trip?, arrangement: Arrangement? = none }

pub fn Comparison.impacts(self) -> List<Impact> {
  claim result.size == @before.assignments.size
  claim every i in 0..result.size {
    result[i].family == @before.assignments[i].family
      and result[i].family == @after.assignments[i].family
      and result[i].before == @before.assignments[i].trip
      and result[i].after == @after.assignments[i].trip
      and result[i].arrangement == @after.assignments[i].arrangement
  }

  List.filled_by(@before.assignments.size, i => {
    was = @before.assignments[i]
    now = @after.assignments[i]
    Impact { family: was.family, before: was.trip, after: now.trip, arrangement: now.arrangement }
  })
}

pub fn Impact.changes_call(self) -> Bool { @before?.call != @after?.call }

// The families whose stop, bus or pickup time differs between the two sides.
pub fn Comparison.changed_calls(self) -> List<Impact> {
  claim result == @impacts().filter(it => is_changed(it.before, it.after))

  @impacts().filter(it => it.changes_call())
}

// The stop, the bus or the pickup time is different, which includes gaining or losing them.
pub spec fn is_changed(before: Trip?, after: Trip?) -> Bool {
  was = before else return after is not none
  now = after else return true
  was.call.corner != now.call.corner
    or was.call.bus != now.call.bus
    or was.call.pickup != now.call.pickup
}

// What matters most about an impact, from the worst to the least.
pub table Effect | label: Str {
  stranded       | "Loses the bus"
  farther        | "Walks farther"
  rescheduled    | "New stop, bus or time"
  nearer         | "Walks less"
  gained         | "Gains a bus"
  unserved       | "Unserved"
  same           | "No change"
}

pub fn Impact.effect(self) -> Effect {
  claim (result == :stranded) == loses_bus(self)
  claim (result == :gained) == (@before is none and @after is not none)
  claim (result == :unserved) == (@before is none and @after is none)
  claim if @before is some(was) and @after is some(now) {
    (result == :farther) == (now.walk.path.size > was.walk.path.size)
      and (result == :nearer) == (now.walk.path.size < was.walk.path.size)
      and (result == :same) == (now.walk.path.size == was.walk.path.size and now.call == was.call)
  }

  // The table of children hides these two, so neither may be said of a family whose call changes.
  claim if result is :same | :unserved { not is_changed(@before, @after) }

  if @after is none {
    return if @before is none { :unserved } else { :stranded }
  }

  extra = @growth(:walk) else return :gained
  if extra > 0 { return :farther }
  if extra < 0 { return :nearer }
  if @changes_call() { :rescheduled } else { :same }
}

spec fn loses_bus(impact: Impact) -> Bool { impact.before is not none and impact.after is none }

// A walk is in lots, and the rest are in minutes. The wait is the one at school, before the bell.
pub table Measure | label: Str {
  walk            | "Walk"
  pickup          | "Pickup"
  ride            | "Ride"
  wait            | "Wait for bell"
}

pub fn Measure.of(self, trip: Trip) -> Int {
  match self {
    :walk => trip.walk.lots()
    :pickup => trip.call.pickup
    :ride => trip.call.ride_minutes()
    :wait => trip.call.bus.minutes_early
  }
}

// This is none unless the family has a bus both before and after.
pub fn Impact.growth(self, measure: Measure) -> Int? {
  claim (result is none) == (@before is none or @after is none)
  claim (result else 0) == increase(self, measure)

  measure.of(try @after) - measure.of(try @before)
}

// How much more of a measure a family has afterward, or 0 if it lacks a bus on either side.
spec fn increase(impact: Impact, measure: Measure) -> Int {
  was = impact.before else return 0
  now = impact.after else return 0
  later_pickup = now.call.pickup - was.call.pickup
  later_arrival = now.call.bus.arrival() - was.call.bus.arrival()
  match measure {
    :walk => now.walk.path.size - was.walk.path.size
    :pickup => later_pickup
    :ride => later_arrival - later_pickup
    :wait => -later_arrival
  }
}

// How many children have more of a measure, how many have less, and the largest increase.
pub data Tally { more: Int = 0, less: Int = 0, worst: Int = 0 }

pub fn tally(impacts: [Impact], measure: Measure) -> Tally {
  claim result.more == impacts.sum(it => children_if(increase(it, measure) > 0, it))
  claim result.less == impacts.sum(it => children_if(increase(it, measure) < 0, it))
  claim result.worst >= 0 and every it in impacts { increase(it, measure) <= result.worst }
  claim result.worst == 0 or any it in impacts { increase(it, measure) == result.worst }

  var total = Tally {}
  for impact in impacts {
    growth = impact.growth(measure) else continue
    if growth > 0 { total.more += impact.family.children.size }
    if growth < 0 { total.less += impact.family.children.size }
    total.worst = max(total.worst, growth)
  }

  total
}

spec fn children_if(is_counted: Bool, impact: Impact) -> Int {
  if is_counted { impact.family.children.size } else { 0 }
}

pub fn children_with(impacts: [Impact], effect: Effect) -> Int {
  claim result == impacts.sum(it => children_if(it.effect() == effect, it))

  impacts.filter(it => it.effect() == effect).sum(it => it.family.children.size)
}

pub type Warning = strands(children: Int) | overloads(bus: Bus, excess: Int)

// The flag for a bus's stop list, whatever made it so full.
pub fn overload(service: Service, bus: Bus) -> Warning? {
  spec excess = service.riders(bus) - bus.seats
  claim (result is none) == (excess <= 0)
  claim if result is some(flag) {
    flag is :overloads(named, by) and named == bus and by == excess
  }

  load = service.load(bus)
  if load > bus.seats { :overloads(bus, load - bus.seats) } else { none }
}

// What the router should think twice about. An overload that gets no worse isn't this change's
// doing.
pub fn Comparison.warnings(self) -> List<Warning> {
  spec losing = @impacts().sum(it => children_if(loses_bus(it), it))
  claim every count: Int {
    result.has(:strands(count)) == (count == losing and count > 0)
  }

  claim every bus: Bus {
    every excess: Int {
      result.has(:overloads(bus, excess)) == @overloads_by(bus, excess)
    }
  }

  // With no warning, no child loses the bus, and no bus that had enough seats runs out of them.
  claim if result.is_empty() {
    (every it in @impacts() { not loses_bus(it) or it.family.children.is_empty() })
      and (every bus: Bus {
        @before.riders(bus) > bus.seats or @after.riders(bus) <= bus.seats
      })
  }

  var warnings = List<Warning>()
  stranded = children_with(@impacts(), :stranded)
  if stranded > 0 { warnings.push(:strands(stranded)) }
  overloaded = @after.overloaded()
  for at, bus in overloaded {
    invariant every it: Warning {
      warnings.has(it) == match it {
        :strands(count) => count == stranded and count > 0
        :overloads(done, excess) => overloaded[..at].has(done) and @overloads_by(done, excess)
      }
    }

    load = @after.load(bus)
    if load > @before.load(bus) { warnings.push(:overloads(bus, load - bus.seats)) }
  }

  prove every bus: Bus {
    excess = @after.riders(bus) - bus.seats
    if @overloads_by(bus, excess) {
      overloaded.has(bus) and warnings.has(:overloads(bus, excess))
    }
  }

  warnings
}

// The bus has `excess` more children than seats, and more children than it had before.
spec fn Comparison.overloads_by(self, bus: Bus, excess: Int) -> Bool {
  riders = @after.riders(bus)
  excess == riders - bus.seats and excess > 0 and riders > @before.riders(bus)
}

// An overload that a change eases. `remaining` is what's left of it, if anything.
pub data Relief { key bus: Bus, excess: Int, remaining: Int? }

// What the router should think twice about before declining.
pub fn Comparison.reliefs(self) -> List<Relief> {
  claim every bus: Bus {
    result.any(it => it.bus == bus)
      == (@before.riders(bus) > bus.seats and @after.riders(bus) < @before.riders(bus))
  }

  claim every it in result {
    left = @after.riders(it.bus) - it.bus.seats
    it.excess == @before.riders(it.bus) - it.bus.seats
      and if it.remaining is some(remaining) { remaining == left and left > 0 } else { left <= 0 }
  }

  // With no warning, declining puts no bus over its seats that accepting would have kept within
  // them.
  claim if result.is_empty() {
    every bus: Bus {
      @before.riders(bus) <= bus.seats or @after.riders(bus) > bus.seats
    }
  }

  eased = @before.overloaded().filter(bus => @after.load(bus) < @before.load(bus))
  eased.map(bus => {
    left = @after.load(bus) - bus.seats
    Relief {
      bus,
      excess: @before.load(bus) - bus.seats,
      remaining: if left > 0 { left } else { none },
    }
  })
}

// The families whose choice is in force before, and on hold afterward.
pub fn Comparison.put_on_hold(self) -> List<Family> {
  claim every family: Family {
    result.has(family) == any at, was in @before.assignments {
      was.family == family
        and was.arrangement?.status is some(:kept | :followed(_))
        and @after.assignments[at].arrangement?.status is some(:on_hold(_))
    }
  }

  var families = List<Family>()
  for at, was in @before.assignments {
    now = @after.assignments[at].arrangement else continue
    if is_in_force(was.arrangement) and not is_in_force(now) { families.push(was.family) }
  }

  families
}
