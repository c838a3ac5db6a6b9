// What follows from the saved review, and the part of it that's on show.
import ./letters { Letter }
import ./no_longer_accepted
import ./rules/changes { Change }
import ./rules/choices { Choice }
import ./rules/impact { Impact }
import ./rules/review { Verdict }
import ./rules/town { Family }
import ./saved
import ./sent
import ./town/millbrook { district }
import ./words

pub live proposed_changes = saved.draft.changes(district)
pub live whole_proposal = saved.draft.whole_proposal(district)
pub live outcome = saved.draft.outcome(district)
pub live due_notices = sent.record.due(@outcome)

pub live due_letters = @due_notices.map(notice => {
  Letter(notice, @outcome.after.rules, is_correction: sent.record.has_written_to(notice.family))
})

pub live due_phone_calls = sent.record.phone_calls(@outcome)
pub live accepted_count = @proposed_changes.count(it => saved.draft.verdict(it) == :accepted)
pub live undecided_count = @proposed_changes.count(it => saved.draft.verdict(it) == :undecided)
pub live basis = words.basis(@accepted_count, @undecided_count, saved.draft.rules != district.rules)

pub table Screen | label: Str {
  review         | "Review"
  editor         | "Edit proposal"
  stop_lists     | "Stop lists"
  notices        | "Notices"
}

pub var screen = Screen.review

pub fn open(wanted: Screen) {
  if wanted != @screen { no_longer_accepted.after_leaving_screen() }
  @screen = wanted
}

// What the twin maps compare.
pub type Focus = proposal | accepted | change(Change)

var wanted_focus = Focus.proposal

// A change that's no longer in the proposal can't be shown.
pub live focus: Focus = match @wanted_focus {
  :change(change) if not @proposed_changes.has(change) => :proposal
  else => @wanted_focus
}

pub live focused_change: Change? = if @focus is :change(change) { change } else { none }

pub live comparison = match @focus {
  :proposal => @whole_proposal
  :accepted => @outcome
  :change(change) => saved.draft.preview(district, change)
}

pub live impacts = @comparison.impacts()

pub fn look_at(wanted: Focus) { @wanted_focus = wanted }

// Moves down or up the list, which runs from the whole proposal to what's been accepted.
pub fn step(by: Int) {
  list = [Focus.proposal] + @proposed_changes.map(it => Focus.change(it)) + [Focus.accepted]
  at = list.find(@focus) else panic("the focus is always in the list")
  open(:review)
  look_at(list.get(at + by) else return)
}

pub fn decide(change: Change, verdict: Verdict) {
  saved.change(it => it = it.with_verdict(change, verdict))
}

pub fn choose(family: Family, choice: Choice?) {
  saved.change(it => it = it.with_choice(family.name, choice))
}

// The family whose walk is traced on the maps.
pub var visited: Family? = none

pub live doorstep: Impact? = @impacts.first_where(it => @visited == it.family)

pub fn visit(family: Family) {
  @visited = family
  Window.scroll_into_view("summary")
}

// What a parent is told has to agree with the stop lists, whatever was on show when they called.
pub fn look_up(family: Family) {
  open(:review)
  look_at(:accepted)
  visit(family)
}

pub fn leave_doorstep() { @visited = none }
