// Small pieces that show one fact about a trip, and how it changes.
import icons { Icon }
import extra/data_table
import ../rules/impact { Effect, Impact, Measure, Warning }
import ../rules/plan { Bus }
import ../town/streets { corner_name }
import ../words
import ./layers

// There are fewer corners and families than this, so a table of either has them all on one page.
// Unlike an unpaged table, it draws every row, and fits each column to its cells.
pub const one_page = data_table.Query { page_size: 100 }

pub view BusBadge(bus: Bus) {
  <span class="bus-badge bus-{bus.number}">{words.bus_name(bus)}</span>
}

pub view EffectLabel(effect: Effect, label: Str? = none) {
  <span class="effect-label">
    <svg class="home effect-{effect.name}" viewBox="-7 -7 14 14" aria-hidden="true">
      <path d={layers.house_outline}/>
    </svg>
    {label else effect.label}
  </span>
}

pub view StopChange(it: Impact) {
  if it.after is some(trip) { {corner_name(trip.call.corner)} } else { "None" }
  if it.before is some(was) and it.after?.call.corner != was.call.corner {
    <small>" was {corner_name(was.call.corner)}"</small>
  }
}

pub view BusChange(it: Impact) {
  if it.after is some(trip) { <BusBadge bus={trip.call.bus}/> } else { "None" }
  if it.before is some(was) and it.after?.call.bus != was.call.bus {
    <small>" was {words.bus_name(was.call.bus)}"</small>
  }
}

pub view Growth(it: Impact, measure: Measure) {
  if it.after is some(trip) { {words.amount(measure, measure.of(trip))} } else { "–" }
  if it.growth(measure) is some(growth) and growth != 0 {
    is_worse = if measure == :pickup { growth < 0 } else { growth > 0 }
    <small class={if is_worse { "worse" } else { "better" }}>
      " {words.growth(measure, growth)}"
    </small>
  }
  if it.before is some(was) and it.after is none {
    <small>" was {words.amount(measure, measure.of(was))}"</small>
  }
}

// Its class is "danger" or "warning".
pub view AlertBadge(text: Str, ...span) {
  <span class="badge" ...><Icon name={icons.triangle_alert}/>{text}</span>
}

pub view WarningBadge(warning: Warning) {
  <AlertBadge class="danger" text={words.warning(warning)}/>
}
