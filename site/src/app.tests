import test_tabs { BrowserTab, css, open_tab }
import ./fixtures { all_accepted, stop_at_every_corner, undecided }
import ./rules/plan { Plan, stop }
import ./rules/review { Review, Verdict }
import ./steps {
  accept, confirm_start_over, downloaded_sheet, map_loads, mark_as_sent, notice_count, notice_for,
  open_entry, open_notices, open_screen, open_with, trip_of,
}
import ./town/millbrook { district }

with test_tabs

test "README's example runs as shown" {
  set_time_limit(120s)
  tab = open_tab("/")
  accept(tab, "Hazel & 2nd")
  expect tab.texts(css(".heading .badge")) == ["Bus 4 is overloaded by 3"]
  accept(tab, "Hazel & 11th")
  tab.click("Stop lists")
  expect tab.texts(css(".stop-list header p")).map(it => "{it.cut_text(" · ").0}")
    == ["20 of 28 seats", "18 of 24 seats", "24 of 28 seats", "22 of 24 seats"]
  expect tab.count(css(".stop-list .danger")) == 0
  open_notices(tab)
  expect tab.has_text(css(".heading"), "A notice is due for 34 of 56 families.")
  expect notice_for(tab, "Abbott").contains(
    "  Stop: Hazel & 11th\n  Bus: Bus 3 (was Bus 4)\n  Pickup: 7:38 a.m. (was 7:30 a.m.)\n"
  )
  mark_as_sent(tab)
  expect notice_count(tab) == 0
}

test "the first screen has the current and proposed stops side by side" {
  tab = open_tab("/")
  expect tab.count(css(".side-before .stop")) == 19 and tab.count(css(".side-after .stop")) == 18

  // Hazel & 2nd is one block east and seven south, and a block is drawn 48 wide.
  expect tab.texts(css(".side-before .stop[transform='translate(48 336)']")) == ["1"]
  expect tab.texts(css(".side-after .stop[transform='translate(48 336)']")) == ["4"]
  expect tab.count(css(".side-after .crossing.forbidden")) == 27 - 4
}

test "a home is drawn beside its door, and a stop tells its pickup time" {
  tab = open_tab("/")
  expect tab.attribute(css(".side-before .home[data-family=Patel]"), "transform")
    == "translate(444 144) translate(0 -13)"
  expect tab.attribute(css(".side-before .stop[transform='translate(432 96)']"), "data-tip")
    == "Cedar & 10th: Bus 3 at 7:38"
}

test "a route is drawn through its stops to the school" {
  tab = open_tab("/")
  expect tab.attribute(css(".side-before .route.bus-3"), "points")
    == "432,0 432,96 432,96 432,240 432,240 432,192 336,192 336,192 240,192"
}

test "each map shows its buses' loads, and flags the one that's overloaded" {
  tab = open_tab("/")
  expect map_loads(tab, "before") == ["27/28", "18/24", "19/28", "20/24"]
  expect map_loads(tab, "after") == ["25/28", "12/24", "20/28", "overloaded 25/24"]
}

test "every screen fits a phone" {
  tab = open_tab("/")
  tab.resize(360, 740)
  accept(tab, "Cedar & 10th → Cedar & 8th")
  for screen in ["Edit proposal", "Stop lists", "Notices", "Review"] {
    open_screen(tab, screen)
    expect not tab.overflows_horizontally(css("html"))
  }
}

test "clicking and typing at random breaks nothing" {
  set_time_limit(120s)
  open_tab("/").run_random_steps(60)
}

// Each address's trip as the downloaded spreadsheet gives it, in the form that trip_of does.
fn downloaded_trips(tab: BrowserTab) -> Map<Text, Text> {
  Map.of(downloaded_sheet(tab)[1..], line => {
    cells = line.split(',').list()
    trip = if cells[..3] == ["Unserved", "", ""] {
      "Unserved"
    } else {
      "{cells[2]}, {cells[0]}, {cells[1]}"
    }

    ("{cells[6]}", trip)
  })
}

test "the notices go to just the families whose lines in the stop lists differ" {
  tab = open_with(all_accepted())
  open_notices(tab)
  notified = tab.texts(css(".letter h3 small"))
  revised = downloaded_trips(tab)
  confirm_start_over(tab)
  changed = downloaded_trips(tab).filter((address, trip) => revised.get(address) != trip)
  expect notified.sorted() == changed.keys().sorted() and 0 < changed.size < revised.size
}

test "every notice gives the bus, time and stop that the driver's list has for that family" {
  tab = open_with(all_accepted())
  trips = downloaded_trips(tab)
  open_notices(tab)
  addresses = tab.texts(css(".letter:not(.ends-service) h3 small"))
  facts = tab.texts(css(".letter dd")).map(it => "{it.cut_text(" was ").0}".replace(" a.m.", ""))
  told = facts.chunks(4).map(it => it[..3].join(", "))
  expect told == addresses.map(it => trips[it]) and told.size == 45 - 3
  expect tab.texts(css(".ends-service h3 small")).map(it => trips[it])
    == ["Unserved", "Unserved", "Unserved"]
}

test "whatever is decided and on show, the search gives the trip that the driver's list has" {
  set_time_limit(120s)

  // Over the three runs, each change has each verdict.
  turn = each(0..3)
  var review = undecided()
  for at, change in review.changes(district) {
    review.verdicts[change] = Verdict.all[(at + turn) % 3]
  }

  tab = open_with(review)
  trips = downloaded_trips(tab)
  shown = [review.whole_proposal(district)]
    + review.changes(district).map(it => review.preview(district, it))
  for at, comparison in shown {
    family = comparison.changed_calls()[0].family
    tab.click("Review")
    tab.click(css(".entry:nth-of-type({at + 1})"))
    expect trip_of(tab, family.name) == trips[family.address]
    expect tab.texts(css("h2")) == ["Accepted so far"]
  }

  for screen in Screen.all {
    open_entry(tab, "Whole proposal")
    open_screen(tab, screen.label)
    expect trip_of(tab, "Patel") == trips["1038 Dogwood St"]
  }
}

test "a proposal that changes nothing has nothing to review" {
  tab = open_with(undecided(district.plan))
  expect tab.is_visible("0 of 0 decided") and not tab.is_visible("Review the changes")
}

test "closing every stop lists every child as unserved" {
  tab = open_with(all_accepted(Plan([])))
  tab.click("Stop lists")
  expect tab.is_visible("Unserved: 87 children") and tab.is_visible("This bus has no stops.")
  expect notice_count(tab) == 56 - 2
}

test "one bus can be sent to every corner, and is flagged" {
  set_time_limit(120s)
  tab = open_with(all_accepted(stop_at_every_corner))
  tab.click("Stop lists")
  expect tab.texts(css(".stop-list .danger")) == ["Bus 1 is overloaded by 59"]
}
