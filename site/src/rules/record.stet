// What each family has been told, and so who has yet to be told what.
import json { Json }
import ./impact { Comparison, Impact, is_changed }
import ./service { Family, Trip }

// A family with no trip was told that it has no bus.
pub data Told { trip: Trip? }
pub Told is Json

// There's an entry, under its name, for each family that has been sent a notice.
pub type Record { pub readonly told: Map<Text, Told> }
pub Record is Json

pub fn Record.new() -> Record { Record { told: Map() } }

pub fn Record.has_written_to(self, family: Family) -> Bool { @told.has(family.name) }

// Takes an impact that starts from today's trip, and starts it from what the family was last told.
fn Record.since_told(self, impact: Impact) -> Impact {
  claim result.family == impact.family and result.after == impact.after
  claim result.before == @last_told(impact)

  Impact { ..impact, before: (@told.get(impact.family.name) else return impact).trip }
}

spec fn Record.last_told(self, impact: Impact) -> Trip? {
  if @told.get(impact.family.name) is some(latest) { latest.trip } else { impact.before }
}

// `outcome` compares today's routes with the revised ones.
pub fn Record.due(self, outcome: Comparison) -> List<Impact> {
  claim result
    == outcome.impacts().map(it => @since_told(it)).filter(it => is_changed(it.before, it.after))

  outcome.impacts().map(it => @since_told(it)).filter(it => it.needs_notice())
}

pub fn Record.with_sent(take self, notices: [Impact]) -> Record {
  claim every name: Text {
    if notices.any(it => it.family.name == name) {
      notices.any(it => it.family.name == name and result.told.get(name) == Told { trip: it.after })
    } else {
      result.told.get(name) == (old @told).get(name)
    }
  }

  for notice in notices { @told[notice.family.name] = Told { trip: notice.after } }
  self
}

spec fn have_own_names(impacts: [Impact]) -> Bool {
  every a in impacts {
    every b in impacts { a.family.name != b.family.name or a == b }
  }
}

pub proof fn first_notices_compare_with_today(outcome: Comparison) {
  claim Record().due(outcome) == outcome.notices()
}

pub proof fn none_is_due_after_marking(record: Record, outcome: Comparison) {
  require have_own_names(outcome.impacts())
  claim record.with_sent(record.due(outcome)).due(outcome).is_empty()

  due = record.due(outcome)
  marked = record.with_sent(due)
  prove every notice in due {
    any it in outcome.impacts() { notice.family == it.family and notice.after == it.after }
  }

  prove every it in outcome.impacts() { not is_changed(marked.last_told(it), it.after) } by {
    if due.any(notice => notice.family.name == it.family.name) {
      prove marked.last_told(it) == it.after
    } else {
      prove not due.has(record.since_told(it))
    }
  }
}

// A family that hears nothing more can go where and when it was last told, and that bus will come.
pub proof fn what_was_told_holds(record: Record, outcome: Comparison, impact: Impact) {
  require outcome.impacts().has(impact)
  require not record.due(outcome).any(it => it.family == impact.family)
  claim if record.last_told(impact) is some(trip) {
    outcome.after.calls.get(trip.call.corner) == trip.call
  } else {
    impact.after is none
  }
}

// Once a family's notice is marked as sent, any later change to its stop, bus or time brings a
// correction, which starts from that notice. That includes going back to today's trip.
pub proof fn corrections_follow(
  record: Record,
  mailed: [Impact],
  sent: Impact,
  later: Comparison,
  now: Impact,
) {
  require have_own_names(mailed) and mailed.has(sent)
  require later.impacts().has(now) and now.family == sent.family
  claim record.with_sent(mailed).due(later).has(Impact { ..now, before: sent.after })
    == is_changed(sent.after, now.after)
}
