// The revised stop list for each bus, and the list of children who have none.
import browser
import fields
import icons { Icon }
import extra/data_table { column }
import ../desk
import ../roster
import ../rules/assigning { Assignment, count_children }
import ../rules/choices { is_in_force }
import ../rules/impact
import ../rules/plan { Bus }
import ../rules/service { Service }
import ../town/streets { corner_name }
import ../words
import ./chosen_stops { ChosenStops }
import ./parts { BusBadge, WarningBadge }
import ./seat_finder { SeatFinder }

pub view StopLists(service: Service) {
  live unserved = count_children(service.unserved())
  live total = count_children(service.assignments)

  <header class="heading">
    <hgroup>
      <h2>"Revised stop lists"</h2>
      <p>"{@total - @unserved} of {words.children(@total)} have a stop. {desk.basis}"</p>
    </hgroup>
    <div class="row screen-only">
      <button on.click={Files.download(File([roster.to_csv(service)], "stop-lists.csv"))}>
        <Icon name={icons.download}/>"Download CSV"
      </button>
      <button class="primary" on.click={Window.print()}><Icon name={icons.printer}/>"Print"</button>
    </div>
  </header>
  if @unserved > 0 {
    <section class="panel unserved">
      <h3 class="bad">"Unserved: {words.children(@unserved)}"</h3>
      <p class="muted">{words.why_unserved(service.rules)}</p>
      <ul>
        for it in service.unserved() key it.family.name {
          <li class="cell">{words.full_names(it.family)}<small>" {it.family.address}"</small></li>
        }
      </ul>
    </section>
  }
  <div class="stop-lists">
    for bus in Bus.all { <StopList service={service} bus={bus}/> }
  </div>
  <ChosenStops service={service}/>
}

data StopRow { pickup: Text, stop: Text, riders: Text, count: Int }
StopRow is fields.Fields

fn riders(it: Assignment) -> Text {
  "{words.full_names(it.family)}{if is_in_force(it.arrangement) { " (by arrangement)" } else { "" }}"
}

fn rows(service: Service, bus: Bus) -> List<StopRow> {
  service.route(bus).map(call => {
    boarding = service.boarding_at(call.corner)
    StopRow {
      pickup: words.clock(call.pickup),
      stop: corner_name(call.corner),
      riders: if boarding.is_empty() { "Nobody" } else { boarding.map(riders).join("; ") },
      count: count_children(boarding),
    }
  })
}

view StopList(service: Service, bus: Bus) {
  // A driver needs the stops in order, so they can't be sorted.
  live columns = [
    column("pickup", "Pickup", sortable: false, width: 64),
    column("stop", "Stop", sortable: false, width: 130),
    column("riders", "Riders", sortable: false, cell_class: "riders"),
    column("count", "Seats", sortable: false, width: 56),
  ]
  live table = data_table.table(rows(service, bus), row => row.stop, @columns, is_paged: false)

  <section class="panel stop-list bus-{bus.number}">
    <header class="row">
      <h3><BusBadge bus={bus}/></h3>
      <p class="muted">
        "{service.load(bus)} of {bus.seats} seats · at school by {words.clock(bus.arrival())}"
      </p>
      if impact.overload(service, bus) is some(warning) { <WarningBadge warning={warning}/> }
    </header>
    if service.overloaded().has(bus) { <SeatFinder service={service} bus={bus}/> }
    <data_table.Table
      table={@table}
      label="Stops of {words.bus_name(bus)}"
      empty="This bus has no stops."
    />
  </section>
}
