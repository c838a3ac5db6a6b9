// The parts of a map that don't depend on the routes: blocks, street names, hazards and the school.
import ../rules/grid { Corner, Spot, last_avenue, last_street, lots_per_block }
import ../town/millbrook { district }
import ../town/streets { Crossing, Hazard }

// The size of a lot and of a block, in the drawing's units.
pub const lot = 12
const block = lot * lots_per_block

// The margins leave room for the street names.
const left = -76
const top = -42
const width = last_avenue * block + 102
const height = last_street * block + 68

pub fn points(spots: [Spot]) -> Text { spots.map(it => "{it.x * lot},{it.y * lot}").join(" ") }

pub fn place(spot: Spot) -> Text { "translate({spot.x * lot} {spot.y * lot})" }

// The corner that's nearest to the pointer, for an event that a TownMap hears.
pub fn corner_under(event: PointerEvent) -> Corner {
  avenue = (event.x / event.width * F64(width) + F64(left)) / F64(block)
  street = (event.y / event.height * F64(height) + F64(top)) / F64(block)
  grid.corner(
    avenue.round().to_int_clamped(0, last_avenue),
    street.round().to_int_clamped(0, last_street),
  )
}

pub view TownMap(children: view(), ...svg) {
  <svg class="map" viewBox="{left} {top} {width} {height}" ...>
    for street in 0..=last_street {
      <line class="road" x1="0" x2={last_avenue * block} y1={street * block} y2={street * block}/>
      <text class="street-name" x="-18" y={street * block + 4}>{streets.street_names[street]}</text>
    }
    for avenue in 0..=last_avenue {
      <line class="road" y1="0" y2={last_street * block} x1={avenue * block} x2={avenue * block}/>
      <text class="avenue-name" x={avenue * block} y="-27">{streets.avenue_name(avenue)}</text>
    }
    for hazard in Hazard.all {
      <polyline
        class="hazard hazard-{hazard.name}"
        points={points(hazard.bends())}
        data-tip={hazard.label}
      />
      <polyline class="marking marking-{hazard.name}" points={points(hazard.bends())}/>
    }
    <School/>
    children()
  </svg>
}

view School() {
  <g class="school" transform={place(district.school.spot())} data-tip={millbrook.school_name}>
    <rect x="5" y="5" width="38" height="38" rx="5"/>
    <path d="M12 29V19h6l6-7 6 7h6v10h-9v-6h-6v6z"/>
    <text x="24" y="39">"School"</text>
  </g>
}

pub view CrossingMark(crossing: Crossing, is_forbidden: Bool, ...g) {
  <g
    class="crossing"
    class.forbidden={is_forbidden}
    transform={place(crossing.spot)}
    data-tip="{crossing.name()}: {if is_forbidden { "forbidden" } else { "guarded" }}"
    ...
  >
    <CrossingSign is_forbidden={is_forbidden}/>
  </g>
}

pub view CrossingSign(is_forbidden: Bool) {
  <circle r="5.5"/>
  <path
    d={if is_forbidden { "M-2.2 -2.2l4.4 4.4m0 -4.4l-4.4 4.4" } else { "M-2.6 0l1.8 2 3.4 -4" }}
  />
}
