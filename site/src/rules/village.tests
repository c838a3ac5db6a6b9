// A district that's small enough to work out by hand. Its homes are all on the first street.
import ./changes
import ./choices { Choices }
import ./grid { Spot, corner, spot }
import ./plan { Plan, Stop, stop }
import ./service { Service }
import ./town { Child, District, Family }
import ./walks { WalkRules }

fn family(name: Str, x: Int, children: Size) -> Family {
  Family {
    name,
    address: "",
    door: spot(x, 0),
    children: List.filled(children, Child { name: "Sam", grade: 1 }),
  }
}

pub const stops_today: List<Stop> = [stop(0, 0, :one), stop(3, 0, :two)]

pub const district = District {
  school: corner(5, 0),
  families: [
    family("West", 1, 1), family("Middle", 10, 2), family("East", 13, 22), family("Far", 39, 3),
  ],
  plan: Plan(stops_today),
  rules: WalkRules { forbidden: Set(), limit: 12 },
}

pub fn serve(stops: [Stop], forbidden: [Spot] = [], choices: Choices = Map()) -> Service {
  Service(
    district,
    Plan(stops),
    WalkRules { ..district.rules, forbidden: Set.of(forbidden) },
    choices,
    changes.destinations(district.plan, Plan(stops)),
  )
}
