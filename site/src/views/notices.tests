import test_tabs { css, open_tab }
import ../fixtures { small_move }
import ../steps { accept, notice_count, notice_for, notified, open_notices, post_guard }

with test_tabs

test "there are no notices for a change that's accepted and then declined" {
  tab = open_tab("/")
  accept(tab, "Hazel & 2nd")
  expect notice_count(tab) == 24
  tab.click("Decline")
  open_notices(tab)
  expect notice_count(tab) == 0 and tab.is_visible("No family needs a notice yet.")
  expect tab.is_disabled("Print") and tab.is_disabled("Download text")
}

test "a merger notifies its own riders and those picked up before them, but not those after" {
  tab = open_tab("/")
  accept(tab, "Cedar & 1st + Cedar & 3rd")
  expect notified(tab) == ["Baptiste", "Bianchi", "Farouk", "Fischer", "Flores", "Haddad", "Yang"]
  expect tab.texts(css(".letter dd"))[4..8]
    == ["Alder & 2nd", "Bus 1", "7:36 a.m. was 7:31 a.m.", "0.30 mi"]
}

test "families are told when they lose a bus or gain one" {
  tab = open_tab("/")
  accept(tab, "Cedar & 10th → Cedar & 8th")
  accept(tab, "Hazel & 4th")
  open_notices(tab)
  expect tab.is_visible(
    "Theo will no longer have Bus 3 from Cedar & 10th at 7:38. No stop is within a safe walk of 0.40 mi."
  )
  expect tab.is_visible("There will now be a morning bus for Sana and Alma.")
  expect tab.is_visible("5 children lose the bus")
}

test "the warnings above the notices are for what's been accepted, and not for the proposal" {
  tab = open_tab("/")
  open_notices(tab)
  expect tab.texts(css(".heading .danger")) == []
  tab.click("Go to the review")
  accept(tab, "Hazel & 2nd")
  accept(tab, "Cedar & 10th → Cedar & 8th")
  open_notices(tab)
  expect tab.texts(css(".heading .danger"))
    == ["5 children lose the bus", "Bus 4 is overloaded by 3"]
}

test "a notice can be copied, and they can all be downloaded" {
  tab = open_tab("/")
  accept(tab, small_move)
  open_notices(tab)
  expected = """
    To the Quinn family, 792 Ivy St

    The morning trip for Enzo is changing.
      Stop: Ivy & 8th (was Ivy & 9th)
      Bus: Bus 4
      Pickup: 7:35 a.m. (was 7:34 a.m.)
      Walk: 0.05 mi (was 0.25 mi)
    Please be at the stop five minutes early.

    Millbrook Elementary Transportation

    """
  tab.click("Copy the Quinn family's notice")
  expect tab.copied() == expected
  tab.click("Download text")
  file = tab.downloads()[0].text()
  expect file.starts_with("To the Ortiz family") and file.ends_with(expected)

  // A saved printout is compared with this text, so it can't change unnoticed.
  expect file == "{notice_for(tab, "Ortiz")}\n----\n\n{expected}"
}

test "a notice names the guarded crossing on its family's walk, if there is one" {
  set_time_limit(120s)
  tab = open_tab("/")
  accept(tab, "Cedar & 10th → Cedar & 8th")
  post_guard(tab, "Mill Creek at Cedar St")
  expect notice_count(tab) == 9
  expect notice_for(tab, "Gallagher") == """
    To the Gallagher family, 936 Cedar St

    The morning trip for Cal and Paz is changing.
      Stop: Cedar & 8th (was Cedar & 10th)
      Bus: Bus 3
      Pickup: 7:43 a.m. (was 7:38 a.m.)
      Walk: 0.25 mi (was 0.15 mi)
    Cross only with the guard: Mill Creek at Cedar St.
    Please be at the stop five minutes early.

    Millbrook Elementary Transportation

    """
  expect not notice_for(tab, "Jackson").contains("Cross")
  expect tab.texts(css(".letter:has(.where-to-cross) h3")) == ["Gallagher family 936 Cedar St"]
  expect tab.texts(css(".where-to-cross")) == ["Cross only with the guard: Mill Creek at Cedar St."]
}
