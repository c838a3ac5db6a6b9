import ./rules/plan { Bus, Plan }
import ./rules/walks { Limit, WalkRules }
import ./town/millbrook { district }

// Counts each bus's children from the sheet itself, as someone who's sent it would.
fn expect_flags(service: Service) {
  rows = to_csv(service).replace("\"", "").lines()[1..].map(line => "{line}")
  for bus in Bus.all {
    own = rows.filter(row => row.starts_with("Bus {bus.number},"))
    excess = own.size - bus.seats
    flag = "Bus {bus.number} is overloaded"
    expect rows.filter(row => row.contains(flag)) == if excess > 0 { own } else { [] }
    expect excess <= 0 or own.all(row => row.ends_with("{flag} by {excess},"))
  }
}

test "a bus's rows are flagged just when there are more of them than it has seats" (
  plan: Plan,
  limit: Limit,
) {
  expect_flags(Service(district, plan, WalkRules { ..district.rules, limit }))
}

test "that holds with any one of today's stops given to any bus" {
  for corner in district.plan.corners() {
    for bus in Bus.all {
      expect_flags(Service(district, district.plan.with_stop(corner, bus), district.rules))
    }
  }
}
