import ./grid { corner }
import ./plan { stop }
import ./village { district }
import ./walks { Limit }

// This moves the first stop a block east, and gives the second to bus 1.
fn proposed() -> Review {
  Review { proposal: Plan([stop(1, 0, :one), stop(3, 0, :one)]), rules: district.rules }
}

test "undecided and declined changes alter nothing" {
  var review = proposed()
  review.verdicts[review.changes(district)[1]] = :declined
  expect review.outcome(district).changed_calls() == []
  expect review.whole_proposal(district).changed_calls().size == 3
}

test "a preview starts from the other accepted changes, whether or not its own is accepted" {
  var review = proposed()
  [move, transfer] = review.changes(district) else panic("there are two changes")
  review.verdicts[transfer] = :accepted
  expect review.preview(district, move).before.load(:one) == 25
  expect review.preview(district, transfer).before.load(:one) == 1
  expect review.preview(district, transfer).after.load(:one) == 25
}

// The proofs cover only calls that return, so this runs the calls too.
test "any proposal can be accepted a change at a time, starting with no notices" (
  proposal: Plan,
  limit: Limit,
) {
  var review = Review { proposal, rules: district.rules }
  expect review.outcome(district).changed_calls() == []
  review.rules.limit = limit
  for change in review.changes(district) {
    shown = review.preview(district, change)
    review = review.with_verdict(change, :accepted)
    expect review.outcome(district).after == shown.after
  }

  expect review.outcome(district) == review.whole_proposal(district)
}

test "a choice counts on both sides of a preview and in the proposal, but never today" {
  review = proposed().with_choice("Middle", Choice { stop: corner(0, 0) })
  move = review.preview(district, review.changes(district)[0])
  expect move.before.load(:one) == 3 and move.before.assignments[1].arrangement?.status == :kept
  expect move.after.assignments[1].arrangement?.status == :followed(corner(1, 0))
  transfer = review.preview(district, review.changes(district)[1])
  expect transfer.after.assignments[1].arrangement?.status == :kept
  expect review.whole_proposal(district).after.assignments[1].arrangement?.status
    == :followed(corner(1, 0))
  expect review.outcome(district).before.load(:one) == 1
  expect review.outcome(district).changed_calls().map(it => it.family.name) == ["Middle"]
  expect review.with_choice("Middle", none) == proposed()
}

test "a choice follows a merger into a stop that stays, but only where that's made" {
  town = District { ..district, plan: district.plan.with_stop(corner(2, 0), :two) }
  review = Review { proposal: district.plan, rules: town.rules }.with_choice("West", Choice {
    stop: corner(2, 0),
  })

  shown = review.preview(town, review.changes(town)[0])
  expect shown.before.assignments[0].trip?.call.corner == corner(2, 0)
  expect shown.after.assignments[0].trip?.call.corner == corner(3, 0) and shown.put_on_hold() == []
  expect review.outcome(town).after == shown.before
}

test "a review that was saved before there were choices has none" {
  older = `{"proposal":{"stops":[]},"rules":{"forbidden":[],"limit":8},"verdicts":[]}`
  expect json.decode<Review>(older).choices.is_empty()
}
