// Saving and undoing the review, with two tabs and with storage that's full or unreadable.
import json
import test_tabs { BrowserTab, TabStorageArea, css, open_blank_tab, open_tab }
import ./fixtures { only_accepted, small_move }
import ./rules/choices { Choice }
import ./rules/grid { corner, spot }
import ./rules/review { Review }
import ./steps {
  accept, choose_stop, confirm_start_over, look_up, mark_as_sent, notice_count, open_entry,
  store_review, stored_review,
}
import ./town/millbrook { district }

with test_tabs

test "verdicts can be undone and redone, and outlast a reload" {
  tab = open_tab("/")
  accept(tab, small_move)
  tab.click("Accept")
  tab.click("Undo")
  expect notice_count(tab) == 0 and tab.is_disabled("Undo")
  tab.click("Redo")
  tab.reload()
  expect notice_count(tab) == 2 and tab.is_visible("1 of 8 decided")
}

test "starting over can be undone" {
  tab = open_tab("/")
  accept(tab, small_move)
  confirm_start_over(tab)
  expect notice_count(tab) == 0 and tab.is_disabled("Start over")
  tab.click("Undo")
  expect notice_count(tab) == 2
}

test "two tabs share one review, and neither can undo the other's work" {
  (first, second) = (open_tab("/"), open_tab("/"))
  open_entry(first, small_move)
  open_entry(second, "Cedar & 1st + Cedar & 3rd")
  first.click("Accept")
  second.click("Accept")
  expect notice_count(first) == 2 + 7 and notice_count(second) == 2 + 7
  expect first.is_disabled("Undo")
}

fn three_accepted() -> Review {
  only_accepted(["Alder & 6th + Birch & 5th", "Cedar & 1st + Cedar & 3rd", "Cedar & 4th"])
}

test "a tab that missed another's save doesn't erase its verdicts" {
  tab = open_tab("/")
  store_review(tab, three_accepted(), is_heard: false)
  accept(tab, small_move)
  expect tab.texts(css(".progress")) == ["4 of 8 decided"]
}

// Every control that saves.
type Control =
  | verdict
  | stop_form
  | drag
  | limit
  | guard_list
  | guard_map
  | choice
  | nearest_stop
  | undo
  | redo
  | start_over

fn use_control(tab: BrowserTab, control: Control) {
  match control {
    :verdict => accept(tab, "Hazel & 2nd")
    :stop_form => tab.click("Bus 2")
    :drag => tab.drag(css(".stop[data-tip^='Cedar & 8th']"), css(".home[data-family=Gallagher]"))
    :limit => tab.type("Longest walk", "0.30 mi")
    :guard_list => tab.click("Remove: Railway at 6th Ave")
    :guard_map => tab.click(css("[data-tip='Mill Creek at Cedar St: forbidden']"))
    :choice => choose_stop(tab, "Torres", "Ginkgo & 8th")
    :nearest_stop => {
      look_up(tab, "Jackson")
      tab.click("Use the nearest stop")
    }
    :undo => tab.click("Undo")
    :redo => tab.click("Redo")
    :start_over => {
      confirm_start_over(tab)
      tab.click("Undo")
    }
  }
}

test "no control erases a verdict, a stop, a guard or a choice that its tab hadn't heard of" {
  set_time_limit(120s)
  control = each(Control.all)
  tab = open_tab("/")
  choose_stop(tab, "Jackson", "Birch & 8th")
  accept(tab, small_move)
  accept(tab, "Hazel & 4th")
  tab.click("Undo")
  if control != :verdict { tab.click("Edit proposal") }

  var others = stored_review(tab)
  (declined, added, guarded) = (others.changes(district)[0], corner(0, 5), spot(0, 22))
  others.verdicts[declined] = :declined
  others.proposal.stops[added] = :one
  others.rules.set_guard(guarded, true)
  others.choices["Patel"] = Choice { stop: corner(9, 2) }
  store_review(tab, others, is_heard: false)

  use_control(tab, control)
  kept = stored_review(tab)
  expect kept.verdict(declined) == :declined and kept.proposal.stops.has(added)
  expect not kept.rules.forbidden.has(guarded) and kept.choices.has("Patel")
  expect (kept == others) == (control is :undo | :redo | :start_over)
  if control is :undo | :redo { expect tab.is_disabled("Undo") and tab.is_disabled("Redo") }
}

test "no control that edits the review alters the record of what was sent" {
  set_time_limit(120s)
  tab = open_tab("/")
  choose_stop(tab, "Jackson", "Birch & 8th")
  accept(tab, small_move)
  mark_as_sent(tab)
  record = tab.stored(:unsent, "bus-route-sent")
  expect record is not none
  for control in Control.all {
    tab.click(if control == :verdict { "Review" } else { "Edit proposal" })
    review = stored_review(tab)
    use_control(tab, control)
    expect (stored_review(tab) == review) == (control == :start_over)
    expect tab.stored(:unsent, "bus-route-sent") == record
  }
}

test "when the browser's storage is full, she's told, and can go on and undo" {
  tab = open_tab("/")
  accept(tab, small_move)
  tab.set_storage_full(true)
  accept(tab, "Hazel & 2nd")
  accept(tab, "Hazel & 4th")
  expect tab.is_visible("3 of 8 decided")
  expect tab.has_text(css("body"), "Your changes couldn't be saved on this device.")
  tab.click("Undo")
  expect tab.is_visible("2 of 8 decided")
}

test "a review that an earlier version of the page saved is carried on, until she starts over" {
  tab = open_blank_tab()
  tab.store(:local, "bus-route-review", json.encode(three_accepted()))
  tab.visit("/")
  expect tab.is_visible("3 of 8 decided")
  accept(tab, small_move)
  tab.reload()
  expect tab.is_visible("4 of 8 decided")
  confirm_start_over(tab)
  tab.reload()
  expect tab.is_visible("0 of 8 decided")
}

test "a saved review that can't be read gives way to the original proposal, and she's told" {
  warning = "Your saved review couldn't be read, so this may not be your latest work."
  tab = open_tab("/")
  expect not tab.is_visible(warning)
  tab.store(each(TabStorageArea.local, :unsent), "bus-route-review", `{"proposal": 7}`)
  tab.reload()
  expect tab.is_visible("0 of 8 decided") and tab.is_visible(warning)
  accept(tab, small_move)
  expect not tab.is_visible(warning)
}
