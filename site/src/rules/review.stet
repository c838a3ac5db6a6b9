// The router's work in progress: a proposal, and what she's decided about each of its changes.
import json { Json }
import ./changes { Change, Destinations }
import ./choice_proofs
import ./choices { Choice, Choices, is_in_force }
import ./grid { Corner, Spot }
import ./impact { Comparison }
import ./plan { Plan }
import ./service { Service }
import ./service_proofs
import ./town { District }
import ./walks { WalkRules, is_allowed }

pub type Verdict = undecided | accepted | declined
pub Verdict is Json

// `rules` and `choices` are the ones that will apply once the routes have changed.
pub data Review {
  proposal: Plan,
  rules: WalkRules,
  verdicts: Map<Change, Verdict> = Map(),
  choices: Choices = Map(),
}

pub Review is Json

pub fn Review.changes(self, district: District) -> List<Change> {
  changes.recognize(district.plan, @proposal)
}

pub fn Review.verdict(self, change: Change) -> Verdict { @verdicts.get(change) else :undecided }

pub fn Review.with_verdict(take self, change: Change, verdict: Verdict) -> Review {
  claim identical(result.proposal, old @proposal) and identical(result.rules, old @rules)
  claim identical(result.choices, old @choices)
  claim every it: Change {
    result.verdict(it) == if it == change { verdict } else { (old self).verdict(it) }
  }

  @verdicts[change] = verdict
  self
}

// A choice takes the place of the family's last one, and of any consent that came with that.
pub fn Review.with_choice(take self, name: Str, choice: Choice?) -> Review {
  claim identical(result, Review { ..old self, choices: result.choices })
  claim every it: Text {
    result.choices.get(it) == if it == name { choice } else { (old @choices).get(it) }
  }

  if choice is some(chosen) { @choices[name] = chosen } else { @choices.swap_remove(name) }
  self
}

pub fn Review.accepted(self, district: District) -> List<Change> {
  @changes(district).filter(change => @verdict(change) == :accepted)
}

// These don't depend on the verdicts. A choice only follows a stop that has closed, and only that
// stop's own change closes it.
fn Review.destinations(self, district: District) -> Destinations {
  changes.destinations(district.plan, @proposal)
}

fn Review.service_with(self, district: District, made: [Change]) -> Service {
  revised = changes.revise(district.plan, @proposal, made)
  Service(district, revised, @rules, @choices, @destinations(district))
}

fn today(district: District) -> Service { Service(district, district.plan, district.rules) }

pub fn Review.whole_proposal(self, district: District) -> Comparison {
  claim never panics
  claim terminates
  claim identical(result.before, Service(district, district.plan, district.rules))
  claim identical(
    result.after,
    Service(district, @proposal, @rules, @choices, @destinations(district)),
  )

  Comparison(
    today(district),
    Service(district, @proposal, @rules, @choices, @destinations(district)),
  )
}

// Today's routes against the revised ones. The stop lists and the notices come from this.
pub fn Review.outcome(self, district: District) -> Comparison {
  claim never panics
  claim terminates
  claim identical(result.before, Service(district, district.plan, district.rules))
  claim identical(result.before.rules, district.rules) and identical(result.after.rules, @rules)
  claim result.before.assignments.map(it => it.family) == district.families
  claim result.after.assignments.map(it => it.family) == district.families
  claim every it in result.before.assignments { it.arrangement is none }
  claim every it in result.after.assignments {
    it.arrangement?.choice == @choices.get(it.family.name)
  }

  claim every corner: Corner {
    result.before.calls.get(corner)?.bus == district.plan.stops.get(corner)
  }

  // A stop follows the proposal if she has accepted its change, and otherwise stays as it is.
  claim every corner: Corner {
    is_accepted =
      @changes(district).any(it => it.touches(corner) and @verdicts.get(it) == :accepted)
    result.after.calls.get(corner)?.bus
      == if is_accepted { @proposal.stops.get(corner) } else { district.plan.stops.get(corner) }
  }

  Comparison(today(district), @service_with(district, @accepted(district)))
}

// What one change does, on top of the others that have been accepted.
pub fn Review.preview(self, district: District, change: Change) -> Comparison {
  claim never panics
  claim terminates

  others = @accepted(district).filter(other => other != change)
  Comparison(@service_with(district, others), @service_with(district, others + [change]))
}

// A verdict is about one exact change, and lasts until she edits one of that change's own corners.
// An edit nearby may only regroup the stops for a while, so a verdict outlasts being off the list.
pub fn Review.propose(edit self, proposal: Plan) {
  claim identical(@proposal, proposal) and identical(@rules, old @rules)
  claim identical(@choices, old @choices)
  claim every change: Change {
    @verdict(change)
      == if leaves_alone(change, old @proposal, proposal) {
        (old self).verdict(change)
      } else {
        :undecided
      }
  }

  corners = @proposal.corners() + proposal.corners()
  edited = corners.filter(it => @proposal.stops.get(it) != proposal.stops.get(it))
  @verdicts.retain((change, _) => not edited.any(corner => change.touches(corner)))
  @proposal = proposal
}

spec fn leaves_alone(change: Change, was: Plan, now: Plan) -> Bool {
  every corner: Corner {
    not change.touches(corner) or was.stops.get(corner) == now.stops.get(corner)
  }
}

// So a change that's on the list both before and after an edit keeps its verdict.
pub proof fn listed_changes_are_left_alone(current: Plan, was: Plan, now: Plan, change: Change) {
  require changes.recognize(current, was).has(change)
    and changes.recognize(current, now).has(change)
  claim leaves_alone(change, was, now)
}

// The changes that she has to be told are no longer accepted, now that `before` has become this.
// Those already `named` stay until they're accepted again. Only an edit of the stops adds to them,
// since she knows of a verdict that she alters herself.
pub fn Review.no_longer_accepted(
  self,
  district: District,
  before: Review,
  named: [Change],
) -> List<Change> {
  claim every it: Change {
    result.has(it)
      == (not @accepted(district).has(it)
        and (named.has(it) or (before.proposal != @proposal and before.accepted(district).has(it))))
  }

  at_risk = if before.proposal != @proposal { before.accepted(district) } else { [] }
  @not_accepted(district, named.filter(it => not at_risk.has(it)) + at_risk)
}

pub fn Review.not_accepted(self, district: District, among: [Change]) -> List<Change> {
  claim every it: Change {
    result.has(it) == (among.has(it) and not @accepted(district).has(it))
  }

  accepted = @accepted(district)
  among.filter(it => not accepted.has(it))
}

// Whatever the edit, an accepted change is named, or its stops are still just as she accepted them.
pub proof fn no_edit_silently_alters_what_was_accepted(
  before: Review,
  after: Review,
  district: District,
  named: [Change],
  change: Change,
  corner: Corner,
) {
  require before.proposal != after.proposal
  require before.accepted(district).has(change) and change.touches(corner)
  claim after.no_longer_accepted(district, before, named).has(change)
    or after.outcome(district).after.calls.get(corner)?.bus
      == before.outcome(district).after.calls.get(corner)?.bus

  if after.accepted(district).has(change) {
    listed_changes_are_left_alone(district.plan, before.proposal, after.proposal, change)
    prove before.outcome(district).after.calls.get(corner)?.bus == before.proposal.stops.get(corner)
    prove after.outcome(district).after.calls.get(corner)?.bus == after.proposal.stops.get(corner)
  }
}

// A preview's second side is what she gets on accepting that change, down to every walk and pickup
// time. Its first side is what she gets on declining it, or leaving it undecided.
pub proof fn preview_comes_true(
  review: Review,
  district: District,
  change: Change,
  verdict: Verdict,
) {
  require review.changes(district).has(change)

  spec shown = review.preview(district, change)
  spec decided = review.with_verdict(change, verdict)
  claim identical(
    decided.outcome(district).after,
    if verdict == :accepted { shown.after } else { shown.before },
  )

  others = review.accepted(district).filter(other => other != change)
  revised = changes.revise(district.plan, review.proposal, decided.accepted(district))
  prove decided.changes(district) == review.changes(district)
  prove every it: Change {
    decided.accepted(district).has(it)
      == (others.has(it) or (it == change and verdict == :accepted))
  }

  if verdict == :accepted {
    service_proofs.same_service(
      district,
      revised,
      changes.revise(district.plan, review.proposal, others + [change]),
      review.rules,
      review.choices,
      review.destinations(district),
    )
  } else {
    service_proofs.same_service(
      district,
      revised,
      changes.revise(district.plan, review.proposal, others),
      review.rules,
      review.choices,
      review.destinations(district),
    )
  }
}

pub proof fn accepting_all_gives_the_proposal(review: Review, district: District) {
  require every change in review.changes(district) { review.verdict(change) == :accepted }
  claim identical(review.outcome(district), review.whole_proposal(district))

  revised = changes.revise(district.plan, review.proposal, review.accepted(district))
  service_proofs.same_service(
    district,
    revised,
    review.proposal,
    review.rules,
    review.choices,
    review.destinations(district),
  )
}

// A choice follows exactly when she has accepted a change that moves that very stop, and the family
// has a safe walk within the limit to the corner that it names. The family then boards there. By
// the two proofs above, the same goes for each side of a preview and for the whole proposal.
pub proof fn a_choice_follows_its_own_change(
  review: Review,
  district: District,
  at: Int,
  choice: Choice,
  to: Corner,
) {
  require 0 <= at < district.families.size
  require review.choices.get(district.families[at].name) == choice

  spec it = review.outcome(district).after.assignments[at]
  spec is_moved = review.changes(district).any(change => {
    review.verdict(change) == :accepted and change.moves(choice.stop, to)
  })

  spec may_walk = any path: List<Spot> {
    is_allowed(path, district.families[at].door, to, review.rules)
  }

  claim (it.arrangement?.status == :followed(to)) == (is_moved and may_walk)
  claim if is_moved and may_walk { is_in_force(it.arrangement) and it.trip?.call.corner == to }
  claim if is_moved and not may_walk { it.arrangement?.status == :on_hold(:closed) }

  revised = changes.revise(district.plan, review.proposal, review.accepted(district))
  destinations = review.destinations(district)
  only_its_own_change_closes_a_stop(review, district, choice.stop, to)
  choice_proofs.a_choice_is_kept_or_held(
    district, revised, review.rules, review.choices, destinations, at, choice,
  )
}

proof fn only_its_own_change_closes_a_stop(
  review: Review,
  district: District,
  from: Corner,
  to: Corner,
) {
  spec revised = changes.revise(district.plan, review.proposal, review.accepted(district))
  spec is_moved =
    review.changes(district).any(it => review.verdict(it) == :accepted and it.moves(from, to))
  claim is_moved == (review.destinations(district).get(from) == to and not revised.stops.has(from))
  claim not is_moved or revised.stops.has(to)

  listed = review.changes(district)
  prove every a in listed {
    every b in listed { a == b or not (a.touches(from) and b.touches(from)) }
  }
}

// `untried` is the same work, but for a change that she never accepted.
pub proof fn taking_back_leaves_no_trace(
  review: Review,
  untried: Review,
  district: District,
  change: Change,
  verdict: Verdict,
) {
  require identical(untried, Review { ..review, verdicts: untried.verdicts })
  require every other: Change {
    other == change or untried.verdict(other) == review.verdict(other)
  }

  require untried.verdict(change) != :accepted and verdict != :accepted

  spec taken_back = review.with_verdict(change, verdict)
  claim identical(taken_back.choices, untried.choices)
  claim identical(taken_back.outcome(district), untried.outcome(district))

  prove taken_back.changes(district) == untried.changes(district)
  prove every it: Change {
    taken_back.accepted(district).has(it) == untried.accepted(district).has(it)
  }

  service_proofs.same_service(
    district,
    changes.revise(district.plan, review.proposal, taken_back.accepted(district)),
    changes.revise(district.plan, review.proposal, untried.accepted(district)),
    review.rules,
    review.choices,
    review.destinations(district),
  )
}

// Until she accepts a change or edits the walking rules, only a family with a chosen stop can get a
// notice, whatever is proposed.
pub proof fn nothing_accepted_means_no_notice(review: Review, district: District) {
  require every change in review.changes(district) { review.verdict(change) != :accepted }
  require review.rules == district.rules
  claim every it in review.outcome(district).changed_calls() { review.choices.has(it.family.name) }

  revised = changes.revise(district.plan, review.proposal, review.accepted(district))
  outcome = review.outcome(district)
  prove review.accepted(district).is_empty()
  prove revised.agrees_with(district.plan)
  prove every at in 0..district.families.size {
    review.choices.has(district.families[at].name)
      or outcome.after.assignments[at].trip?.call == outcome.before.assignments[at].trip?.call
  } by {
    if not review.choices.has(district.families[at].name) {
      service_proofs.same_call(
        district,
        revised,
        review.rules,
        review.choices,
        review.destinations(district),
        at,
      )
    }
  }

  prove every it in outcome.impacts() {
    review.choices.has(it.family.name) or not it.changes_call()
  }
}
