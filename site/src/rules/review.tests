import ./plan { stop }
import ./village { district }

// This moves the first stop a block east, and gives the second to bus 1.
fn proposed() -> Review {
  Review { proposal: Plan([stop(1, 0, :one), stop(3, 0, :one)]), rules: district.rules }
}

test "undecided and declined changes alter nothing" {
  var review = proposed()
  review.verdicts[review.changes(district)[1]] = :declined
  expect review.outcome(district).notices() == []
  expect review.whole_proposal(district).notices().size == 3
}

test "a preview starts from the other accepted changes, whether or not its own is accepted" {
  var review = proposed()
  [move, transfer] = review.changes(district) else panic("there are two changes")
  review.verdicts[transfer] = :accepted
  expect review.preview(district, move).before.load(:one) == 25
  expect review.preview(district, transfer).before.load(:one) == 1
  expect review.preview(district, transfer).after.load(:one) == 25
}
