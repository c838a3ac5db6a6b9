// Keeps the record of what families were told, and her latest printout. They're apart from the
// review, so Undo can't reach them.
import storage
import ./rules/record { Batch, PhoneCall, Record }

// The :unsent area outlasts a crash. Its name has nothing to do with notices.
live record_slot = storage.slot("bus-route-sent", Record(), area: :unsent)
live printout_slot = storage.slot<Batch?>("bus-route-printout", none, area: :unsent)

pub live record = @record_slot.value
pub live has_record = not @record.told.is_empty()
pub live is_record_unreadable = @record_slot.is_unreadable
pub live has_printout = @printout_slot.value is not none
pub live is_printout_unreadable = @printout_slot.is_unreadable

pub fn keep_printout(take batch: Batch) { @printout_slot.set(some(batch)) }

// This tab may not have heard of another's printout yet.
pub fn newest_printout() -> Batch? {
  @printout_slot.read_again()
  @printout_slot.value
}

// They're added to the newest saved record, which this tab may not have heard of yet.
// `asked_about` is the printout as it was when she was asked. If another tab has since printed
// other notices, she has to be asked again, so this marks nothing and returns false.
pub fn mark_sent(batch: Batch, asked_about: Batch?) -> Bool {
  if newest_printout() is some(printed) and batch.differs_from(printed) and asked_about != printed {
    return false
  }

  @record_slot.change(it => it = it.with_sent(batch.told))
  @printout_slot.set(none)
  true
}

pub fn mark_phoned(phone_call: PhoneCall) {
  @record_slot.change(it => it = it.with_phoned(phone_call))
}

pub fn forget() {
  @record_slot.set(Record())
  @printout_slot.set(none)
}
