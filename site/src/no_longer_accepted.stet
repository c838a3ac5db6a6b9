// When the message "No longer accepted" comes and goes. Each tab has its own, which isn't saved.
import ./rules/changes { Change }
import ./rules/review { Review }
import ./town/millbrook { district }

// The changes that the message names. It shows while there are any.
pub var listed = List<Change>()

// This includes Undo and Redo. An edit of the stops adds names, and accepting one again ends it.
pub fn after_own_change(before: Review, now: Review) {
  @listed = now.no_longer_accepted(district, before, @listed)
}

// Another tab names its own edits, but it may have accepted one of these again.
pub fn after_other_tabs_change(now: Review) { @listed = now.not_accepted(district, @listed) }

// She has just been told that this clears her verdicts, so it adds no names. Nor does it end any,
// though in saving it may come upon another tab's acceptance, which it then clears too.
pub fn while_starting_over(start_over: fn()) {
  kept = copy @listed
  start_over()
  @listed = kept
}

pub fn after_leaving_screen() { dismiss() }

pub fn dismiss() { @listed = [] }
