import test_tabs { css, open_tab }
import ../fixtures { small_move }
import ../steps { accept, downloaded_sheet, look_up }

with test_tabs

test "a stop list follows the accepted changes, and no others" {
  tab = open_tab("/")
  accept(tab, small_move)
  tab.click("Stop lists")
  expect tab.is_visible("84 of 87 children have a stop. 1 change accepted, and 7 still to decide.")
  expect tab.texts(css(".stop-list.bus-4 header p")) == ["20 of 24 seats · at school by 7:46"]
  expect tab.texts(css(".stop-list.bus-4 td")).chunks(4).map(row => row.join(" | ")) == [
    "7:30 | Hazel & 11th | Arlo Abbott; Omar and Nell Ito; Lena and Kai Joshi | 5",
    "7:35 | Ivy & 8th | Vera and Tess Ortiz; Enzo Quinn | 3",
    "7:38 | Ginkgo & 8th | Ian and Finn Castillo; Eva Shah; Luca and Iris Tanaka; Seth Torres | 6",
    "7:42 | Hazel & 6th | Zara Lopez; Emil Novak; Otis and Freya Okafor; Ezra and Joel Whitaker | 6",
  ]
  expect tab.texts(css(".unserved li"))
    == ["Sana and Alma Rahman 477 Ginkgo St", "Rosa Vargas 473 Ivy St"]
}

test "an overloaded bus is flagged on its list" {
  tab = open_tab("/")
  accept(tab, "Hazel & 2nd")
  accept(tab, "Hazel & 4th")
  tab.click("Stop lists")
  expect tab.texts(css(".stop-list .danger")) == ["Bus 4 is overloaded by 6"]
  expect tab.count(css(".unserved")) == 0
}

test "an overloaded bus is flagged in the spreadsheet too" {
  tab = open_tab("/")
  accept(tab, "Hazel & 2nd")
  tab.click("Stop lists")
  tab.click("Download CSV")
  expect tab.downloads()[0].text().contains("Bus 4 is overloaded by 3")
}

test "the spreadsheet has every child just once" {
  tab = open_tab("/")
  accept(tab, "Cedar & 10th → Cedar & 8th")
  lines = downloaded_sheet(tab)
  expect lines.size == 1 + 87
    and Set.of(lines.map(line => "{line.split(',').list()[4]}")).size == 1 + 87
  expect lines.has("Bus 3,7:43,Cedar & 8th,0.10 mi,Eli Jackson,Grade 3,766 Cedar St,,")
  expect lines.has("Unserved,,,,Theo Patel,Grade K,1038 Dogwood St,,")
}

test "a family that's looked up from the stop lists is shown as accepted so far" {
  tab = open_tab("/")
  tab.click("Stop lists")
  look_up(tab, "Patel")
  expect tab.texts(css("h2")) == ["Accepted so far"]
    and tab.texts(css(".doorstep dd"))[0] == "Cedar & 10th"
}
