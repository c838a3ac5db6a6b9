// Two maps of the same town side by side, which pan and zoom together.
import icons { Icon }
import extra/zoomable { Zoomable }
import ../desk
import ../rules/assigning { Trip }
import ../rules/impact { Comparison, Effect, Impact }
import ../rules/plan { Bus }
import ../rules/service { Service }
import ../town/streets
import ../words
import ./layers { Home, Routes, StopMark }
import ./parts { EffectLabel }
import ./town_map { CrossingMark, CrossingSign, TownMap }

type Side = before | after

var zoom = zoomable.Zoom.new()

pub view TwinMaps(comparison: Comparison, titles: (Str, Str)) {
  live impacts = comparison.impacts()

  <div class="twin-maps">
    <SideMap side={:before} title={titles.0} service={comparison.before} impacts={@impacts}/>
    <SideMap side={:after} title={titles.1} service={comparison.after} impacts={@impacts}/>
  </div>
  <Legend/>
}

fn Side.trip(self, impact: Impact) -> Trip? {
  if self == :before { impact.before } else { impact.after }
}

// The first map shows only who has a bus, and leaves what changes to the second.
fn Side.effect(self, impact: Impact) -> Effect {
  if self == :after { return impact.effect() }
  if impact.before is none { :unserved } else { :same }
}

view SideMap(side: Side, title: Str, service: Service, impacts: [Impact]) {
  <section class="map-card side-{side.name}">
    <h3>{title} <small>{service.calls.size.with_noun("stop", "stops")}</small></h3>
    <Zoomable label="Map: {title}" zoom={edit @zoom} most={4.0}>
      <TownMap role="img" aria-label="Streets, homes and bus stops">
        <Routes service={service} featured={desk.focused_change?.buses() else Bus.all}/>
        for crossing in streets.crossings {
          <CrossingMark
            crossing={crossing}
            is_forbidden={service.rules.forbidden.has(crossing.spot)}
          />
        }
        for impact in impacts key impact.family.name {
          is_visited = desk.visited == impact.family
          is_traced = if desk.visited is none {
            impact.before?.walk != impact.after?.walk
          } else {
            is_visited
          }
          if is_traced and side.trip(impact) is some(trip) {
            <polyline
              class="walk"
              class.followed={is_visited}
              data-family={impact.family.name}
              points={town_map.points(trip.walk.path)}
            />
          }
          <Home
            family={impact.family}
            effect={side.effect(impact)}
            is_ringed={is_visited}
            on.click={desk.visit(impact.family)}
          />
        }
        for call in service.calls.values() key call.corner {
          <StopMark call={call} is_ringed={desk.focused_change?.touches(call.corner) else false}/>
        }
      </TownMap>
    </Zoomable>
    <Loads service={service}/>
  </section>
}

pub view Loads(service: Service) {
  <ul class="loads" aria-label="Seats taken">
    for bus in Bus.all {
      load = service.load(bus)
      is_overloaded = service.overloaded().has(bus)
      <li class="bus-{bus.number}" class.overloaded={is_overloaded}>
        <b>"{words.bus_name(bus)} "</b>
        <span>
          if is_overloaded {
            <Icon name={icons.triangle_alert}/><span class="sr-only">"overloaded "</span>
          }
          "{load}/{bus.seats}"
        </span>
        <div class="gauge"><div style.width="{min(100, load * 100 / bus.seats)}%"></div></div>
      </li>
    }
  </ul>
}

pub view Legend() {
  <ul class="legend" aria-label="Key to the maps">
    for effect in Effect.all {
      <li><EffectLabel effect={effect}/></li>
    }
    <li>
      <svg viewBox="-7 -7 14 14" aria-hidden="true"><path class="walk" d="M-5 0h12"/></svg>"Walk"
    </li>
    for is_forbidden in [true, false] {
      <li>
        <svg
          class="crossing"
          class.forbidden={is_forbidden}
          viewBox="-7 -7 14 14"
          aria-hidden="true"
        >
          <CrossingSign is_forbidden={is_forbidden}/>
        </svg>
        if is_forbidden { "Forbidden crossing" } else { "Guarded crossing" }
      </li>
    }
  </ul>
}
