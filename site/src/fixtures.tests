// The reviews that tests start from. steps.tests puts one in the page's storage.
import ./rules/plan { Plan, stop }
import ./rules/review { Review, Verdict }
import ./rules/walks { WalkRules }
import ./town/millbrook { district }
import ./words

// The change with the fewest notices, which go to Ortiz and Quinn.
pub const small_move = "Ivy & 9th → Ivy & 8th"

// Every crossing has a guard, and a walk may be a mile long.
pub const loosest_rules = WalkRules { forbidden: Set(), limit: walks.max_limit }

pub const stop_at_every_corner = Plan(List.filled_by(99, n => stop(n % 11, n / 11, :one)))

pub fn undecided(proposal: Plan = millbrook.proposal, rules: WalkRules = district.rules) -> Review {
  Review { proposal, rules }
}

pub fn all_accepted(
  proposal: Plan = millbrook.proposal,
  rules: WalkRules = district.rules,
) -> Review {
  var review = undecided(proposal, rules)
  review.verdicts = Map.of(review.changes(district), it => (it, Verdict.accepted))
  review
}

pub fn only_accepted(titles: [Str]) -> Review {
  var review = undecided()
  for title in titles {
    change = review.changes(district).first_where(it => words.change_title(it) == title)
    review.verdicts[change else panic("no change is called {title}")] = :accepted
  }

  review
}
