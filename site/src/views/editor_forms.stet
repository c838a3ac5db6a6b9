// The editor's forms, which can do by keyboard all that the map does by pointer.
import text_search
import widgets/combobox { MultiSelect, Option }
import ../rules/grid { Corner }
import ../rules/plan { Bus }
import ../rules/walks
import ../saved
import ../town/streets { Crossing }
import ../words

pub view StopForm(edit picked: Corner) {
  live bus = saved.draft.proposal.stops.get(@picked)

  fn choose(chosen: Bus?) {
    corner = copy @picked
    saved.redraw(plan => plan.with_stop(corner, chosen))
  }

  <section class="panel stack">
    <h3>"Corner of {streets.corner_name(@picked)}"</h3>
    <div class="row">
      <select aria-label="Street" value={edit @picked.street}>
        for street, name in streets.street_names key street {
          <option value={street}>"{name} St"</option>
        }
      </select>
      <select aria-label="Avenue" value={edit @picked.avenue}>
        for avenue in 0..=grid.last_avenue {
          <option value={avenue}>"{streets.avenue_name(avenue)} Ave"</option>
        }
      </select>
    </div>
    <div class="segmented" role="group" aria-label="The bus that stops here">
      <button aria-pressed={@bus is none} on.click={choose(none)}>"No stop"</button>
      for it in Bus.all {
        <button aria-pressed={@bus == it} on.click={choose(it)}>{words.bus_name(it)}</button>
      }
    </div>
  </section>
}

pub view RulesForm() {
  var search = ""

  live rules = saved.draft.rules
  live guarded = streets.crossings.filter(it => not @rules.forbidden.has(it.spot))
  live found = streets.crossings.filter(
    it => @search.words().all(word => text_search.contains(it.name(), word))
  )

  fn guard_only(chosen: [Option]) {
    altered = streets.crossings.filter(it => chosen.has(as_option(it)) != @guarded.has(it))
    saved.change(it => {
      for crossing in altered {
        it.rules.set_guard(crossing.spot, chosen.has(as_option(crossing)))
      }
    })
  }

  <section class="panel stack">
    <hgroup>
      <h3>"Walking rules"</h3>
      <p>"These apply to the revised routes at once, with nothing to accept."</p>
    </hgroup>
    <label>
      "Longest walk"
      <select value={@rules.limit} on.change={saved.change(it => it.rules.limit = value)}>
        for lots in 0..=walks.max_limit { <option value={lots}>{words.miles(lots)}</option> }
      </select>
    </label>
    <div class="guards">
      <label for="guards">"Guarded crossings"</label>
      <MultiSelect
        id="guards"
        placeholder="Add one, or click it on the map"
        chosen={@guarded.map(as_option)}
        options={@found.map(as_option)}
        on.search={@search = value}
        on.change={guard_only(value)}
      />
    </div>
  </section>
}

fn as_option(crossing: Crossing) -> Option {
  Option { value: crossing.name(), label: crossing.name() }
}
