// Keeps the record of what families were told. It's apart from the review, so Undo can't reach it.
import storage
import ./rules/impact { Impact }
import ./rules/record { Detour, Record }

// The :unsent area outlasts a crash. Its name has nothing to do with notices.
live slot = storage.slot("bus-route-sent", Record(), area: :unsent)

pub live record = @slot.value
pub live is_empty = @record.told.is_empty()
pub live is_unreadable = @slot.is_unreadable

// They're added to the newest saved record, which this tab may not have heard of yet.
pub fn mark_sent(notices: [Impact]) { @slot.change(it => it = it.with_sent(notices)) }

pub fn mark_called(detour: Detour) { @slot.change(it => it = it.with_called(detour)) }

pub fn forget() { @slot.set(Record()) }
