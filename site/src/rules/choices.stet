// A stop that the router has chosen for a family, in place of its nearest.
import json { Json }
import ./grid { Corner }
import ./walks { Limit, WalkRules }

// `agreed` is the walk that the parent agreed to, if the stop was beyond the limit.
pub data Choice { stop: Corner, agreed: Limit? = none }
pub Choice is Json

// Each is under its family's name.
pub type Choices = Map<Text, Choice>

// The rules for the walk to the chosen stop. Consent allows a longer walk, but never a crossing.
pub fn Choice.walk_rules(self, rules: WalkRules) -> WalkRules {
  claim identical(result.forbidden, rules.forbidden)
  claim result.limit
    == if @agreed is some(lots) and lots > rules.limit { lots } else { rules.limit }

  WalkRules { ..rules, limit: max(rules.limit, @agreed else 0) }
}

pub type Hold = closed | too_far(permitted: Limit)

// A family boards at the corner that was chosen, or the one that its stop has moved to, or else as
// if it had no choice.
pub type Status = kept | followed(to: Corner) | on_hold(Hold)

// What has become of a choice on one set of routes.
pub data Arrangement { choice: Choice, status: Status }

// A family with no choice has none in force.
pub fn is_in_force(arrangement: Arrangement?) -> Bool {
  claim result == (arrangement is some(it) and it.status is not :on_hold(_))

  arrangement?.status is some(:kept | :followed(_))
}
