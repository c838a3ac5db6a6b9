// The wording of a family's notice. The page and the download both come from one Letter.
import ./rules/assigning { Trip }
import ./rules/choices { is_in_force }
import ./rules/impact { Impact }
import ./rules/record { closed_crossings }
import ./rules/walks { WalkRules }
import ./town/millbrook
import ./town/streets { corner_name }
import ./words

pub const sender = "{millbrook.school_name} Transportation"

// `was` is there only if the fact has changed.
pub data Fact { key label: Text, value: Text, was: Text? }

pub data Letter {
  to: Text,
  address: Text,
  correction: Text?,
  opening: Text,
  facts: List<Fact>,
  where_not_to_cross: List<Text>,
  where_to_cross: Text?,
  arrangement: Text?,
  closing: Text,
}

// `notice` starts from what the family was last told.
pub fn Letter.new(notice: Impact, rules: WalkRules, is_correction: Bool) -> Letter {
  Letter {
    to: "{notice.family.name} family",
    address: notice.family.address,
    correction: if is_correction { "This replaces our earlier notice." } else { none },
    opening: opening(notice, rules),
    facts: if notice.after is some(trip) { facts(notice.before, trip) } else { [] },
    where_not_to_cross: words.where_not_to_cross(closed_crossings(notice.before, rules)),
    where_to_cross: if notice.after is some(trip) { words.where_to_cross(trip.walk) } else { none },
    arrangement: if is_in_force(notice.arrangement) {
      "This stop is by arrangement with the transportation office."
    } else {
      none
    },
    closing: if notice.after is none {
      "Please call the transportation office to talk about other ways to get to school."
    } else {
      "Please be at the stop five minutes early."
    },
  }
}

fn opening(notice: Impact, rules: WalkRules) -> Text {
  names = words.first_names(notice.family)
  was = notice.before else return "There will now be a morning bus for {names}."
  if notice.after is not none { return "The morning trip for {names} is changing." }
  "{names} will no longer have {words.call(was.call)}. {words.why_unserved(rules)}"
}

fn facts(before: Trip?, after: Trip) -> List<Fact> {
  [
    fact("Stop", before, after, trip => corner_name(trip.call.corner)),
    fact("Bus", before, after, trip => words.bus_name(trip.call.bus)),
    fact("Pickup", before, after, trip => "{words.clock(trip.call.pickup)} a.m."),
    fact("Walk", before, after, trip => words.miles(trip.walk.lots())),
  ]
}

fn fact(label: Str, before: Trip?, after: Trip, describe: fn(Trip) -> Text) -> Fact {
  value = describe(after)
  was = before.map(trip => describe(trip))
  Fact { label, value, was: if was == value { none } else { was } }
}

pub fn Letter.text(self) -> Text {
  var lines: List<Text> = ["To the {@to}, {@address}", ""]
  if @correction is some(line) { lines.push(line) }
  lines.push(@opening)
  for it in @facts {
    lines.push("  {it.label}: {it.value}{it.was.map(was => " (was {was})") else ""}")
  }

  lines += @where_not_to_cross
  if @where_to_cross is some(line) { lines.push(line) }
  if @arrangement is some(line) { lines.push(line) }
  (lines + [@closing, "", sender, ""]).join("\n")
}

// The text of the download, which is also how a printout is remembered.
pub fn joined_text(letters: [Letter]) -> Text { letters.map(it => it.text()).join("\n----\n\n") }
