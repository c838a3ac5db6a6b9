// What's drawn over the town: routes, stops, homes and walks.
import ../rules/grid { Corner, Spot }
import ../rules/impact { Effect }
import ../rules/plan { Bus }
import ../rules/service { Service }
import ../rules/timetable { Call }
import ../rules/town { Family }
import ../town/millbrook { district }
import ../town/streets
import ../words
import ./town_map { place, points }

// Between two stops, a bus goes along the avenue and then along the street.
fn turns(service: Service, bus: Bus) -> List<Spot> {
  corners = service.route(bus).map(call => call.corner)
  var spots = List<Spot>()
  for corner in corners + [district.school] {
    if spots.last() is some(last) { spots.push(grid.spot(last.x, corner.spot().y)) }
    spots.push(corner.spot())
  }

  spots
}

// The routes of buses that aren't `featured` are faint.
pub view Routes(service: Service, featured: [Bus]) {
  for bus in Bus.all {
    <polyline
      class="route bus-{bus.number}"
      class.faint={not featured.has(bus)}
      points={points(turns(service, bus))}
    />
  }
}

pub view StopMark(call: Call, is_ringed: Bool, ...g) {
  <g
    class="stop bus-{call.bus.number}"
    transform={place(call.corner.spot())}
    data-tip="{streets.corner_name(call.corner)}: {words.bus_name(call.bus)} at {words.clock(call.pickup)}"
    ...
  >
    if is_ringed { <circle class="ring" r="17"/> }
    <circle class="disc" r="8"/>
    <text y="3.6">"{call.bus.number}"</text>
  </g>
}

pub const house_outline = "M-5.5 5v-6l5.5 -5 5.5 5v6z"

// A home isn't a stop for the Tab key, since the table and the search lead to the same place.
pub view Home(family: Family, effect: Effect, is_ringed: Bool = false, ...g) {
  // Homes take turns on the two sides of the street, block by block.
  side = if (family.door.x + family.door.y) / grid.lots_per_block % 2 == 0 { -13 } else { 13 }

  <g
    role="presentation"
    class="home effect-{effect.name}"
    transform="{place(family.door)} translate(0 {side})"
    data-family={family.name}
    data-tip="{family.name}, {family.address}"
    ...
  >
    <circle class.ring={is_ringed} r="11"/>
    <path d={house_outline}/>
  </g>
}
