// The families who could move off an overloaded bus.
import fields
import icons { Icon }
import extra/data_table { column }
import ../desk
import ../rules/offers { Move }
import ../rules/plan { Bus }
import ../rules/service { Service }
import ../town/millbrook { district }
import ../town/streets { corner_name }
import ../words
import ./parts { BusBadge }

pub view SeatFinder(service: Service, bus: Bus) {
  var is_open = false

  <div class="seat-finder screen-only" tabindex="-1">
    <button class="small" aria-expanded={@is_open} on.click={@is_open = not @is_open}>
      <Icon name={icons.armchair}/>"Find seats"
    </button>
    if @is_open {
      <Moves moves={offers.moves_off(bus, service, district.plan)} bus={bus}/>
    }
  </div>
}

data MoveRow {
  position: Int,
  family: Text,
  count: Text,
  stop: Text,
  bus: Text,
  pickup: Text,
  added: Text,
}

MoveRow is fields.Fields

fn rows(moves: [Move]) -> List<MoveRow> {
  List.filled_by(moves.size, position => {
    it = moves[position]
    MoveRow {
      position,
      family: it.family.name,
      count: words.children(it.family.children.size),
      stop: corner_name(it.trip.call.corner),
      bus: words.bus_name(it.trip.call.bus),
      pickup: words.clock(it.trip.call.pickup),
      added: "{words.miles(it.added_lots)} more",
    }
  })
}

view Moves(moves: [Move], bus: Bus) {
  live columns = [
    column("family", "Family", sortable: false),
    column("count", "Children", sortable: false),
    column("stop", "Stop", sortable: false),
    column("bus", "Bus", sortable: false),
    column("pickup", "Pickup", sortable: false),
    column("added", "Walk", sortable: false),
    data_table.actions_column("Move", width: 72),
  ]
  live table = data_table.table(rows(moves), row => row.family, @columns, parts.one_page)

  if moves.is_empty() {
    <p role="status">"No family can move to another bus within the walking limit."</p>
  } else {
    <data_table.Table table={@table} label="Families who could leave {words.bus_name(bus)}">
      view cell(row, field) {
        move = moves.get(row.position) else return
        match field {
          "bus" => <BusBadge bus={move.trip.call.bus}/>
          "actions" => <button
            class="small"
            aria-label="Move {row.family} to {row.stop}"
            on.click={desk.choose(move.family, move.choice())}
          >
            "Move"
          </button>
          else => "{@table.cell_text(row, field)}"
        }
      }
    </data_table.Table>
  }
}
