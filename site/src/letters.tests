import ./fixtures { loosest_rules }
import ./rules/grid { spot }
import ./rules/plan { Plan, stop }
import ./rules/record
import ./rules/service { Service }
import ./town/millbrook { district }

// With every crossing guarded, a family walks to the town's only stop.
fn where_to_cross(name: Str, only_stop: plan.Stop) -> Text? {
  served = Service(district, Plan([only_stop]), loosest_rules).assignments
  it = served.first_where(it => it.family.name == name) else panic("there's no such family")
  Letter(
    Impact { family: it.family, before: none, after: it.trip },
    loosest_rules,
    is_correction: false,
  ).where_to_cross
}

test "crossings are named in walking order, whichever way the walk goes" {
  expect where_to_cross("Patel", stop(9, 6, :one))
    == "Cross only with the guard: Mill Creek at 10th Ave, then Railway at 10th Ave."
  expect where_to_cross("Torres", stop(9, 3, :one))
    == "Cross only with the guard: Railway at 10th Ave, then Mill Creek at 10th Ave."
  expect where_to_cross("Torres", stop(9, 6, :one)) is none
}

test "a call names every closed crossing, and says if the new walk has none" {
  home = district.families[0]
  trip = Service(district, district.plan, district.rules).assignments[0].trip
    else panic("Abbott has a bus")
  expect words.phone_call(record.PhoneCall {
    family: home,
    closed: [spot(36, 22), spot(36, 14)],
    trip,
  })
    == "Railway at 10th Ave and Mill Creek at 10th Ave are closed. The walk to Hazel & 11th is now 0.10 mi. It needs no guarded crossing."
}
