// The editor's forms, which can do by keyboard all that the map does by pointer.
import ../rules/grid { Corner }
import ../rules/plan { Bus }
import ../saved
import ../town/streets
import ../words

pub view StopForm(edit picked: Corner) {
  live bus = saved.draft.proposal.stops.get(@picked)

  fn choose(chosen: Bus?) {
    saved.propose(saved.draft.proposal.with_stop(@picked, chosen))
  }

  <section class="panel stack">
    <h3>"Stop at {streets.corner_name(@picked)}"</h3>
    <div class="row">
      <select aria-label="Street" value={edit @picked.street}>
        for street, name in streets.street_names key street {
          <option value={street}>"{name} St"</option>
        }
      </select>
      <select aria-label="Avenue" value={edit @picked.avenue}>
        for avenue in 0..=grid.last_avenue {
          <option value={avenue}>"{streets.avenue_name(avenue)} Ave"</option>
        }
      </select>
    </div>
    <div class="segmented" role="group" aria-label="The bus that stops here">
      <button aria-pressed={@bus is none} on.click={choose(none)}>"No stop"</button>
      for it in Bus.all {
        <button aria-pressed={@bus == it} on.click={choose(it)}>{words.bus_name(it)}</button>
      }
    </div>
  </section>
}
