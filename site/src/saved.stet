// Keeps the review in the browser, with undo and redo.
import storage
import extra/undo
import ./no_longer_accepted
import ./rules/plan { Plan }
import ./rules/review { Review }
import ./town/millbrook { district }

const untouched = Review { proposal: millbrook.proposal, rules: district.rules }

var history = undo.History<Review>.new()

// Earlier versions of the page saved here. It stands in until she next saves.
live older_slot = storage.slot("bus-route-review", untouched)

// The :unsent area outlasts a crash. After another tab has saved, Undo would erase its work.
live slot = storage.slot(
  "bus-route-review",
  @older_slot.value,
  area: :unsent,
  on.outside_change: hear_other_tab(),
)

pub live draft = @slot.value
pub live is_unreadable = @slot.is_unreadable or (@slot.found is none and @older_slot.is_unreadable)
pub live is_untouched = @draft == untouched
pub live can_undo = @history.can_undo()
pub live can_redo = @history.can_redo()

fn hear_other_tab() {
  @history.clear()
  no_longer_accepted.after_other_tabs_change(@draft)
}

// The change is made to the newest saved review, which this tab may not have heard of yet. So it
// should say only what she did, and carry nothing over from the draft.
pub fn change(make_change: pure fn(edit Review)) {
  shown = copy @draft
  before = @slot.change(it => {
    newest = copy it
    make_change(edit it)
    newest
  })

  no_longer_accepted.after_own_change(before, @draft)
  if before != shown { @history.clear() }
  if before != @draft { @history.record(before) }
}

pub fn redraw(redrawn: pure fn(Plan) -> Plan) { change(it => it.propose(redrawn(it.proposal))) }

pub fn step_back() {
  var earlier = copy @draft
  if @history.undo(edit earlier) { restore(earlier) }
}

pub fn step_forward() {
  var later = copy @draft
  if @history.redo(edit later) { restore(later) }
}

// A step replaces the whole review, so it's refused if another tab has saved since.
fn restore(step: Review) {
  shown = copy @draft
  is_restored = @slot.change(it => {
    if it != shown { return false }
    it = step
    true
  })

  if is_restored { no_longer_accepted.after_own_change(shown, @draft) } else { hear_other_tab() }
}

pub fn start_over() {
  no_longer_accepted.while_starting_over(() => change(it => it = untouched))
}
