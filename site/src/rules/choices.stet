// A stop that the router has chosen for a family, in place of its nearest.
import json { Json }
import ./grid { Corner }
import ./walks { Limit, WalkRules }

// `agreed` is the walk that the parent agreed to, if the stop was beyond the limit.
pub data Choice { stop: Corner, agreed: Limit? = none }
pub Choice is Json

// Each is under its family's name.
pub type Choices = Map<Text, Choice>

// The rules for the walk to the chosen stop. Consent allows a longer walk, but never a crossing.
pub fn Choice.walk_rules(self, rules: WalkRules) -> WalkRules {
  claim identical(result.forbidden, rules.forbidden)
  claim result.limit
    == if @agreed is some(lots) and lots > rules.limit { lots } else { rules.limit }

  WalkRules { ..rules, limit: max(rules.limit, @agreed else 0) }
}

pub type Hold = closed | too_far(permitted: Limit)

// What has become of a choice on one set of routes. It's in force unless it has a hold. If it has
// followed its stop, `moved_to` is where the family now boards.
pub data Arrangement { choice: Choice, hold: Hold?, moved_to: Corner? = none }

pub fn is_in_force(arrangement: Arrangement?) -> Bool {
  claim result == (arrangement is not none and arrangement?.hold is none)

  arrangement is some(it) and it.hold is none
}
