// Keeps the review in the browser, with undo and redo.
import storage
import extra/undo
import ./rules/plan { Plan }
import ./rules/review { Review }
import ./town/millbrook { district }

const untouched = Review { proposal: millbrook.proposal, rules: district.rules }

var history = undo.History<Review>.new()

// After another tab has saved, Undo would erase its work.
live slot = storage.slot("bus-route-review", untouched, on.outside_change: @history.clear())

pub live draft = @slot.value
pub live is_untouched = @draft == untouched
pub live can_undo = @history.can_undo()
pub live can_redo = @history.can_redo()

pub fn change(make_change: fn(edit Review)) {
  var edited = copy @draft
  @history.change(edit edited, it => make_change(edit it))
  @slot.set(edited)
}

pub fn propose(proposal: Plan) { change(it => it.propose(proposal)) }

pub fn step_back() {
  var edited = copy @draft
  if @history.undo(edit edited) { @slot.set(edited) }
}

pub fn step_forward() {
  var edited = copy @draft
  if @history.redo(edit edited) { @slot.set(edited) }
}

pub fn start_over() { change(it => it = untouched) }
