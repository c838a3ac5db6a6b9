// What each family has been told, and so who has yet to be told what.
import json { Json }
import ./assigning { Trip }
import ./grid { Spot }
import ./impact { Comparison, Impact, is_changed }
import ./town { Family }
import ./walks { WalkRules }

// A family with no trip was told that it has no bus.
pub data Told { trip: Trip? }
pub Told is Json

// There's an entry, under its name, for each family that has been sent a notice.
pub type Record { pub readonly told: Map<Text, Told> }
pub Record is Json

pub fn Record.new() -> Record { Record { told: Map() } }

pub fn Record.has_written_to(self, family: Family) -> Bool { @told.has(family.name) }

// Takes an impact that starts from today's trip, and starts it from what the family was last told.
fn Record.since_told(self, impact: Impact) -> Impact {
  claim result.family == impact.family and result.after == impact.after
  claim result.arrangement == impact.arrangement
  claim result.before == @last_told(impact)

  Impact { ..impact, before: (@told.get(impact.family.name) else return impact).trip }
}

spec fn Record.last_told(self, impact: Impact) -> Trip? {
  if @told.get(impact.family.name) is some(latest) { latest.trip } else { impact.before }
}

// `outcome` compares today's routes with the revised ones.
pub fn Record.due(self, outcome: Comparison) -> List<Impact> {
  claim result
    == outcome.impacts().map(it => @since_told(it)).filter(it => is_changed(it.before, it.after))

  outcome.impacts().map(it => @since_told(it)).filter(it => it.changes_call())
}

// How many children are unserved, though their family's latest notice gave it a bus.
pub fn Record.children_let_down(self, outcome: Comparison) -> Int {
  claim result == outcome.impacts().sum(it => {
    was_promised = @told.get(it.family.name) is some(latest) and latest.trip is not none
    if was_promised and it.after is none { it.family.children.size } else { 0 }
  })

  outcome.impacts()
    .filter(it => it.after is none and @told.get(it.family.name)?.trip is not none)
    .sum(it => it.family.children.size)
}

// What the notices tell each family, under its name.
pub fn told_by(notices: [Impact]) -> Map<Text, Told> {
  claim every name: Text {
    if notices.any(it => it.family.name == name) {
      notices.any(it => it.family.name == name and result.get(name) == Told { trip: it.after })
    } else {
      not result.has(name)
    }
  }

  Map.of(notices, it => (it.family.name, Told { trip: it.after }))
}

pub fn Record.with_sent(take self, sent: Map<Text, Told>) -> Record {
  claim every name: Text {
    result.told.get(name) == if sent.has(name) { sent.get(name) } else { (old @told).get(name) }
  }

  for name, latest in sent { @told[name] = latest }
  self
}

// Notices that are printed or sent together: what each tells its family, and how they all read.
pub data Batch { told: Map<Text, Told>, text: Text }
pub Batch is Json

pub fn Batch.new(notices: [Impact], text: Str) -> Batch {
  claim identical(result.told, told_by(notices)) and result.text == text

  Batch { told: told_by(notices), text }
}

// One word is enough, even where every family's stop, bus and time are the same.
pub fn Batch.differs_from(self, printout: Batch) -> Bool { @text != printout.text }

// The crossings on a walk that a family was told of that are now forbidden, in walking order.
pub fn closed_crossings(told: Trip?, rules: WalkRules) -> List<Spot> {
  claim every place: Spot {
    result.has(place)
      == (told is some(trip) and trip.walk.path.has(place) and rules.forbidden.has(place))
  }

  (told else return []).walk.path.filter(place => rules.forbidden.has(place))
}

// A family that keeps its stop, bus and time, but was told to walk by way of the `closed`
// crossings.
pub data PhoneCall { family: Family, closed: List<Spot>, trip: Trip }

// The families to phone, since no notice will tell them of their new walk.
pub fn Record.phone_calls(self, outcome: Comparison) -> List<PhoneCall> {
  outcome.impacts().filter_map(it => @phone_call(it, outcome.after.rules))
}

fn Record.phone_call(self, impact: Impact, rules: WalkRules) -> PhoneCall? {
  told = (try @told.get(impact.family.name)).trip
  trip = try impact.after
  closed = closed_crossings(told, rules)
  if trip.call != told?.call or closed.is_empty() { return none }
  PhoneCall { family: impact.family, closed, trip }
}

// A phone call only tells of a walk. If another tab has since sent a new notice, or forgotten the
// old one, the walk isn't to the stop that's on record, so it's left out.
pub fn Record.with_phoned(take self, phone_call: PhoneCall) -> Record {
  claim every name: Text {
    was = (old @told).get(name)
    result.told.get(name)
      == if name == phone_call.family.name and was?.trip?.call == phone_call.trip.call {
        some(Told { trip: phone_call.trip })
      } else {
        was
      }
  }

  if @told.get(phone_call.family.name)?.trip?.call == phone_call.trip.call {
    @told[phone_call.family.name] = Told { trip: phone_call.trip }
  }

  self
}

pub type Due = correction | phone_call

// What a family that has been sent a notice was last told, and what it has yet to hear.
pub data Standing { told: Told, due: Due? }

// `impact` compares today's trip with the revised one, which follows `rules`.
pub fn Record.standing(self, impact: Impact, rules: WalkRules) -> Standing? {
  claim result?.told == @told.get(impact.family.name)
  claim if result is some(it) {
    (it.due == :correction) == is_changed(it.told.trip, impact.after)
  }

  told = try @told.get(impact.family.name)
  if @since_told(impact).changes_call() { return Standing { told, due: :correction } }
  Standing { told, due: @phone_call(impact, rules).map(_ => Due.phone_call) }
}

spec fn have_own_names(impacts: [Impact]) -> Bool {
  every a in impacts {
    every b in impacts { a.family.name != b.family.name or a == b }
  }
}

pub proof fn first_notices_compare_with_today(outcome: Comparison) {
  claim Record().due(outcome) == outcome.changed_calls()
}

pub proof fn none_is_due_after_marking(record: Record, outcome: Comparison) {
  require have_own_names(outcome.impacts())
  claim record.with_sent(told_by(record.due(outcome))).due(outcome).is_empty()

  due = record.due(outcome)
  marked = record.with_sent(told_by(due))

  prove every it in outcome.impacts() { not is_changed(marked.last_told(it), it.after) }
}

// A family that hears nothing more can go where and when it was last told, and that bus will come.
// For one that has never been sent a notice, that's today's stop and time.
pub proof fn what_was_told_holds(record: Record, outcome: Comparison, impact: Impact) {
  require outcome.impacts().has(impact)
  require not record.due(outcome).has(Impact { ..impact, before: record.last_told(impact) })
  claim if record.last_told(impact) is some(trip) {
    outcome.after.calls.get(trip.call.corner) == trip.call
  } else {
    impact.after is none
  }
}

// Once a family's notice is marked as sent, any later change to its stop, bus or time brings a
// correction, which starts from that notice. That includes going back to today's trip.
pub proof fn corrections_follow(
  record: Record,
  mailed: [Impact],
  sent: Impact,
  later: Comparison,
  now: Impact,
) {
  require have_own_names(mailed) and mailed.has(sent)
  require later.impacts().has(now) and now.family == sent.family
  claim record.with_sent(told_by(mailed)).due(later).has(Impact { ..now, before: sent.after })
    == is_changed(sent.after, now.after)
}

// A family that was told to use a crossing that's now forbidden gets a notice or a phone call, and
// that crossing is among those that it's given to name.
pub proof fn nobody_is_left_at_a_closed_crossing(
  record: Record,
  outcome: Comparison,
  impact: Impact,
  crossing: Spot,
) {
  require outcome.impacts().has(impact) and outcome.after.rules.forbidden.has(crossing)
  require record.told.get(impact.family.name)?.trip is some(told) and told.walk.path.has(crossing)
  claim record.due(outcome).any(it => {
    it.family == impact.family and closed_crossings(it.before, outcome.after.rules).has(crossing)
  })
    or record.phone_calls(outcome).any(it => it.family == impact.family and it.closed.has(crossing))

  notice = record.since_told(impact)
  prove closed_crossings(notice.before, outcome.after.rules).has(crossing)
}

// Nobody is phoned for nothing, or as well as being written to, and each is given the real trip.
pub proof fn phone_calls_are_needed(record: Record, outcome: Comparison, phone_call: PhoneCall) {
  require have_own_names(outcome.impacts()) and record.phone_calls(outcome).has(phone_call)
  claim outcome.impacts().any(it => it.family == phone_call.family and it.after == phone_call.trip)
  claim not record.due(outcome).any(it => it.family == phone_call.family)
  claim not phone_call.closed.is_empty()
  claim record.told.get(phone_call.family.name)?.trip is some(told) and every place: Spot {
    phone_call.closed.has(place)
      == (told.walk.path.has(place) and outcome.after.rules.forbidden.has(place))
  }
}

// Marking a phone call takes that family off the list.
pub proof fn one_phone_call_is_enough(record: Record, outcome: Comparison, phone_call: PhoneCall) {
  require record.phone_calls(outcome).has(phone_call)
  claim not record.with_phoned(phone_call)
    .phone_calls(outcome)
    .any(it => it.family == phone_call.family)

  rules = outcome.after.rules
  phoned = record.with_phoned(phone_call)
  prove any it in outcome.impacts() { record.phone_call(it, rules) == phone_call }
  prove every place in phone_call.trip.walk.path { not rules.forbidden.has(place) }
  prove phoned.told.get(phone_call.family.name) == Told { trip: phone_call.trip }
  prove every it in outcome.impacts() {
    if it.family == phone_call.family { phoned.phone_call(it, rules) is none }
  }
}

// Marking a phone call, however stale, neither brings a notice nor cancels one.
pub proof fn phone_calls_leave_notices_due(
  record: Record,
  phone_call: PhoneCall,
  outcome: Comparison,
  family: Family,
) {
  claim record.with_phoned(phone_call).due(outcome).any(it => it.family == family)
    == record.due(outcome).any(it => it.family == family)
}

// A doorstep says that a correction or a phone call is due exactly when Notices lists one.
pub proof fn standing_agrees_with_notices(record: Record, outcome: Comparison, impact: Impact) {
  require have_own_names(outcome.impacts()) and outcome.impacts().has(impact)
  require record.has_written_to(impact.family)

  spec due = record.standing(impact, outcome.after.rules)?.due
  claim (due == :correction) == record.due(outcome).any(it => it.family == impact.family)
  claim (due == :phone_call) == record.phone_calls(outcome).any(it => it.family == impact.family)
}
