// A row for each child whom a comparison affects.
import fields
import extra/data_table { DataTable, Query, column }
import ../desk
import ../rules/impact { Impact, Measure }
import ../town/streets { corner_name }
import ../words
import ./parts { BusChange, EffectLabel, Growth, StopChange }

// The numbers are how much each measure grows, so that a column sorts by who's hit hardest.
data Rider {
  position: Int,
  name: Text,
  grade: Text,
  address: Text,
  severity: Text,
  stop: Text,
  bus: Int?,
  walk: Int?,
  pickup: Int?,
  ride: Int?,
  wait: Int?,
}

Rider is fields.Fields

fn riders(impacts: [Impact], shows_everyone: Bool) -> List<Rider> {
  var rows = List<Rider>()
  for position, it in impacts {
    if it.effect() is :same | :unserved and not shows_everyone { continue }
    for child in it.family.children {
      rows.push(Rider {
        position,
        name: "{child.name} {it.family.name}",
        grade: words.grade(child.grade),
        address: it.family.address,
        severity: "{Int(it.effect())}",
        stop: it.after.map(trip => corner_name(trip.call.corner)) else "None",
        bus: it.after?.call.bus.number,
        walk: it.growth(:walk),
        pickup: it.growth(:pickup),
        ride: it.growth(:ride),
        wait: it.growth(:wait),
      })
    }
  }

  rows
}

pub view RiderTable(impacts: [Impact]) {
  var shows_everyone = false
  var query = Query {}

  // The worst off are on the first page. Her search and her order carry over.
  task turn_to_first_page {
    restart on desk.focus

    @query.page = 1
  }

  live columns = [
    column("name", "Child", also_shows: ["address"]),
    column("severity", "Effect", searchable: false),
    column("stop", "Stop"),
    column("bus", "Bus", searchable: false),
  ] + Measure.all.map(measure => column(measure.name, measure.label, searchable: false))
  live table = data_table.table(
    riders(impacts, @shows_everyone),
    rider => rider.name,
    @columns,
    @query,
    default_sort: "severity",
    on.query: @query = value,
  )

  <DataTable table={@table} label="Children" empty="No child's trip changes.">
    view filters() {
      <label>
        <input type="checkbox" role="switch" checked={edit @shows_everyone}/>
        "Include unaffected children"
      </label>
    }
    view cell(rider, field) {
      <Cell rider={rider} field={field} it={impacts[rider.position]}/>
    }
  </DataTable>
}

view Cell(rider: Rider, field: Str, it: Impact) {
  <div class="cell" data-column={field}>
    match field {
      "name" => {
        <button class="link" on.click={desk.visit(it.family)}>{rider.name}</button>
        <small>" {rider.grade} · {rider.address}"</small>
      }
      "severity" => <EffectLabel effect={it.effect()}/>
      "stop" => <StopChange it={it}/>
      "bus" => <BusChange it={it}/>
      else => <Growth it={it} measure={Measure.from_name(field) else panic("no such column")}/>
    }
  </div>
}
