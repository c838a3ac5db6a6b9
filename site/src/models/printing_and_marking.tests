// Works the real page through drawn rounds of editing, printing and marking. A family knows only
// the words of the notices that she mailed, which may not be the ones on screen when she marks.
import random { Rng }
import test_tabs { BrowserTab, css, open_tab }
import ../fixtures { undecided }
import ../rules/assigning { Trip }
import ../rules/choices
import ../rules/impact { Effect }
import ../rules/review { Review, Verdict }
import ../rules/walks { WalkRules }
import ../steps { open_notices, standing_of, store_review }
import ../town/millbrook { district }
import ../town/streets
import ../words

with test_tabs

const no_bus = "no bus"

// The text of each notice, under its family's name.
type Letters = Map<Text, Text>

fn on_screen(tab: BrowserTab) -> Letters {
  Map.of(tab.texts(css(".letter")), it => ("{it.cut(' ').0}", it))
}

fn trip_in(letter: Str) -> Text {
  facts = letter.cut_text(" Stop ").1 else return no_bus
  stop = facts.cut_text(" Bus ").0.cut_text(" was ").0
  bus = (facts.cut_text(" Bus Bus ").1 else panic("there's no bus")).cut(' ').0
  time = (facts.cut_text(" Pickup ").1 else panic("there's no time")).cut(' ').0
  "Bus {bus} from {stop} at {time}"
}

fn in_words(trip: Trip?) -> Text { words.call(trip?.call else return no_bus) }

// Some of these alter trips, and some only a walk or a line of a notice.
fn altered(take review: Review, letters: Letters, edit rng: Rng) -> Review {
  match rng.below(5) {
    0 => review.rules.limit = rng.between(4, walks.max_limit)
    1 => {
      named = streets.crossings.filter(it => letters.any((_, text) => text.contains(it.name())))
      if rng.choice(named) is some(crossing) { review.rules.set_guard(crossing.spot, false) }
    }
    2 => {
      riders = review.outcome(district).after.assignments.filter(it => letters.has(it.family.name))
      if rng.choice(riders) is some(it) and it.trip is some(trip) {
        review.choices[it.family.name] = choices.Choice { stop: trip.call.corner }
      }
    }
    else => {
      change = review.changes(district)[rng.below(8)]
      is_accepted = review.verdict(change) == :accepted
      review.verdicts[change] = if is_accepted { Verdict.declined } else { :accepted }
    }
  }

  review
}

// Presses Mark as sent, gives any of its answers, and returns the notices that she says she sent.
fn mark(tab: BrowserTab, printed: Letters, edit rng: Rng) -> Letters {
  shown = on_screen(tab)
  var answers = List<(Text, Letters)>()
  if not printed.is_empty() and printed != shown {
    answers.push(("Mark the {printed.size} printed", printed))
    if not shown.is_empty() { answers.push(("Mark the {shown.size} on screen", shown)) }
  } else if not shown.is_empty() {
    answers.push(("Yes, they're sent", shown))
  }

  expect tab.is_disabled("Mark as sent") == answers.is_empty()
  (answer, sent) = rng.choice(answers) else return Map()
  tab.click("Mark as sent")
  expect tab.texts(css("dialog > * > button")) == ["Cancel"] + answers.map(it => it.0)
  tab.click(answer)
  sent
}

fn check_notices(tab: BrowserTab, review: Review, held: Letters) {
  shown = on_screen(tab)
  var let_down = 0
  for it in review.outcome(district).impacts() {
    letter = held.get(it.family.name)
    expected = letter.map(text => trip_in(text)) else in_words(it.before)
    expect shown.has(it.family.name) == (expected != in_words(it.after))
    if shown.get(it.family.name) is some(due) {
      expect due.contains("This replaces our earlier notice.") == (letter is not none)
    }

    if letter is not none and expected != no_bus and it.after is none {
      let_down += it.family.children.size
    }
  }

  warned = tab.texts(css(".heading .danger")).filter(it => it.ends_with("they were promised"))
  expect warned.map(it => it.cut(' ').0.to_int())
    == if let_down > 0 { [some(let_down)] } else { [] }
}

// What sets one family's doorstep apart from another's.
data Kind { effect: Effect, has_letter: Bool, had_bus: Bool, is_wrong: Bool, needs_phoning: Bool }

// A look is slow, so this takes one at each kind of family that hasn't been `seen`.
fn check_doorsteps(tab: BrowserTab, review: Review, held: Letters, edit seen: Set<Kind>) {
  closed = streets.crossings.filter(it => review.rules.forbidden.has(it.spot))
  for it in review.outcome(district).impacts() {
    letter = held.get(it.family.name) else ""
    (has_letter, told) = (not letter.is_empty(), trip_in(letter))
    is_wrong = has_letter and told != in_words(it.after)
    route = letter.cut_text("Cross only with").1 else ""
    needs_phoning = not is_wrong and closed.any(crossing => route.contains(crossing.name()))
    kind = Kind {
      effect: it.effect(),
      has_letter,
      had_bus: told != no_bus,
      is_wrong,
      needs_phoning,
    }

    if seen.has(kind) { continue }
    seen.add(kind)

    standing = standing_of(tab, it.family.address)
    if is_wrong { expect standing[0] != "No change" }
    label = if is_wrong and kind.effect == :same { "Same as today" } else { kind.effect.label }
    due = if is_wrong {
      " A correction is due."
    } else if needs_phoning {
      " A call is due."
    } else {
      ""
    }

    expect standing[0] == label
    expect standing[1..].join("") == if has_letter { "Last told: {told}.{due}" } else { "" }
  }

  open_notices(tab)
}

test "the page goes by the notices that each family was really sent" {
  set_time_limit(120s)
  var rng = random.new(each(0..4))
  var review = undecided(rules: WalkRules { forbidden: Set(), limit: 8 })
  var held: Letters = Map(), seen = Set<Kind>()
  tab = open_tab("/")
  open_notices(tab)
  for _ in 0..8 {
    review = altered(review, held, edit rng)
    store_review(tab, review)
    var printed: Letters = Map()
    if not tab.is_disabled("Print") and rng.chance(0.8) {
      tab.click(if rng.chance(0.5) { "Print" } else { "Download text" })
      printed = on_screen(tab)
    }

    if rng.chance(0.8) { review = altered(review, printed, edit rng) }
    store_review(tab, review)
    check_notices(tab, review, held)
    check_doorsteps(tab, review, held, edit seen)
    for name, letter in mark(tab, printed, edit rng) { held[name] = letter }
    check_notices(tab, review, held)
  }
}
