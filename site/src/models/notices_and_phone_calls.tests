// Checks notices and phone calls on generated work, with no page. It plays the families' side, and
// each remembers only the words that it has read or heard.
import ../fixtures { loosest_rules, undecided }
import ../letters { Letter }
import ../rules/assigning { Trip }
import ../rules/offers
import ../rules/record { Record, told_by }
import ../rules/review { Verdict }
import ../rules/walks
import ../town/millbrook { district }
import ../town/streets { corner_name }
import ../words

type ChangeNumber = Int where 0 <= it < 8
type CrossingNumber = Int where 0 <= it < 27
type FamilyNumber = Int where 0 <= it < 56

type Step =
  | decide(ChangeNumber, Verdict)
  | set_guard(CrossingNumber, Bool)
  | close_one_in_use
  | set_limit(walks.Limit)
  | choose_farthest(FamilyNumber)
  | use_nearest_stops
  | mark_sent
  | mark_phoned

type Steps = List<Step> where it.size <= 12

data Heard { trip: List<Text>, crossings: Text = "", has_letter: Bool = false }

fn in_words(trip: Trip?) -> List<Text> {
  call = trip?.call else return []
  [corner_name(call.corner), words.bus_name(call.bus), "{words.clock(call.pickup)} a.m."]
}

fn crossings_in(heard: Str) -> List<Text> {
  names = heard.cut_text("with the guard: ").1 else return []
  names.cut('.').0.split_text(", then ").map(it => "{it}")
}

test "no family is left with a wrong trip, or a closed crossing, and nobody to tell it" (
  steps: Steps,
) {
  set_time_limit(120s)

  // With long walks, every crossing guarded and the notices out, there are crossings to close.
  var review = undecided(rules: loosest_rules)
  var record = Record()
  today = review.outcome(district).before.assignments
  var heard = Map.of(today, it => (it.family.name, Heard { trip: in_words(it.trip) }))
  for step in [Step.decide(3, :accepted), :mark_sent] + steps {
    shown = review.outcome(district)
    match step {
      :decide(at, verdict) => review = review.with_verdict(review.changes(district)[at], verdict)
      :set_guard(at, is_guarded) => review.rules.set_guard(streets.crossings[at].spot, is_guarded)
      :close_one_in_use => {
        used = streets.crossings.first_where(it => {
          not review.rules.forbidden.has(it.spot)
            and heard.any((_, last) => last.crossings.contains(it.name()))
        })

        if used is some(crossing) { review.rules.set_guard(crossing.spot, false) }
      }
      :set_limit(limit) => review.rules.limit = limit
      :choose_farthest(at) => {
        offer = offers.stops_for(shown.after.assignments[at], shown.after, district.plan).last()
        review = review.with_choice(district.families[at].name, offer?.choice(has_consent: true))
      }
      :use_nearest_stops => review.choices = Map()
      :mark_sent => {
        for notice in record.due(shown) {
          letter = Letter(notice, review.rules, is_correction: record.has_written_to(notice.family))
          facts = letter.facts.filter(it => it.label != "Walk")
          last = copy heard[notice.family.name]
          expect (letter.correction is not none) == last.has_letter
          if not facts.is_empty() and not last.trip.is_empty() {
            expect facts.map(it => it.was else it.value) == last.trip
          }

          heard[notice.family.name] = Heard {
            trip: facts.map(it => it.value),
            crossings: letter.where_to_cross else "",
            has_letter: true,
          }
        }

        record = record.with_sent(told_by(record.due(shown)))
      }
      :mark_phoned => if record.phone_calls(shown).first() is some(phone_call) {
        heard[phone_call.family.name].crossings =
          words.phone_call(phone_call).cut_text(" closed.").1 else ""
        record = record.with_phoned(phone_call)
      }
    }

    outcome = review.outcome(district)
    closed = streets.crossings.filter(it => review.rules.forbidden.has(it.spot))
    (due, to_phone) = (record.due(outcome), record.phone_calls(outcome))
    for now in outcome.after.assignments {
      last = heard[now.family.name]
      is_due = last.trip != in_words(now.trip)
      is_misled = closed.any(it => last.crossings.contains(it.name()))
      expect due.any(it => it.family == now.family) == is_due
      expect to_phone.any(it => it.family == now.family) == (is_misled and not is_due)

      // Whichever it gets names each closed crossing that it was sent over, and no other.
      to_avoid = crossings_in(last.crossings).filter(name => closed.any(it => it.name() == name))
      if due.first_where(it => it.family == now.family) is some(notice) {
        lines = Letter(notice, review.rules, is_correction: last.has_letter).text().lines()
        expect lines.filter(it => it.starts_with("Do not cross")).map(it => "{it}")
          == to_avoid.map(name => "Do not cross: {name} has no guard now.")
      } else if to_phone.first_where(it => it.family == now.family) is some(phone_call) {
        expect words.phone_call(phone_call).starts_with(words.list(to_avoid))
      }
    }
  }
}
