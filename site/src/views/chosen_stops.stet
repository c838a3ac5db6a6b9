// Every choice of a stop, whether it's in force or on hold.
import fields
import extra/data_table { column }
import ../rules/choices { is_in_force }
import ../rules/service { Service }
import ../words
import ./parts

data ChoiceRow { family: Text, stop: Text, agreed: Text, status: Text, is_on_hold: Bool }
ChoiceRow is fields.Fields

fn rows(service: Service) -> List<ChoiceRow> {
  chosen = service.assignments.filter_map(it => {
    arrangement = try it.arrangement
    ChoiceRow {
      family: it.family.name,
      stop: words.chosen_stop(arrangement),
      agreed: words.agreed_walk(arrangement) else "None",
      status: words.choice_status(arrangement.status),
      is_on_hold: not is_in_force(arrangement),
    }
  })

  chosen.sorted_by(row => row.family[..])
}

pub view ChosenStops(service: Service) {
  live chosen = rows(service)
  live columns = [
    column("family", "Family", sortable: false),
    column("stop", "Stop", sortable: false),
    column("agreed", "Agreed walk", sortable: false),
    column("status", "Status", sortable: false, cell_class: "wrap"),
  ]
  live table = data_table.table(@chosen, row => row.family, @columns, parts.one_page)

  <section class="panel chosen-stops" class.screen-only={@chosen.is_empty()}>
    <h3>"Chosen stops"</h3>
    <data_table.Table table={@table} label="Chosen stops" empty="No family has a chosen stop.">
      view cell(row, field) {
        <span class.worse={field == "status" and row.is_on_hold}>
          {@table.cell_text(row, field)}
        </span>
      }
    </data_table.Table>
  </section>
}
