// One family's side of the comparison, for when a parent calls.
import icons { Icon }
import text_search
import widgets/combobox { Combobox }
import ../desk
import ../rules/impact { Impact, Measure }
import ../rules/town { Family }
import ../saved
import ../sent
import ../town/millbrook { district }
import ../words
import ./parts { BusChange, EffectLabel, Growth, StopChange }
import ./stop_choice { ChoiceButtons, ChosenStop }

pub view Doorstep(it: Impact) {
  live standing = if desk.focus == :accepted {
    sent.record.standing(it, saved.draft.rules)
  } else {
    none
  }

  // "No change" would pass for saying that the family's notice still holds.
  live label: Str? = if it.effect() == :same and @standing?.due == :correction {
    "Same as today"
  } else {
    none
  }

  <section class="doorstep" aria-label="From the doorstep">
    <div>
      <h3>"{it.family.name} family " <small>{it.family.address}</small></h3>
      <p>{words.first_names(it.family)}</p>
      <EffectLabel effect={it.effect()} label={@label}/>
    </div>
    if it.after is none {
      <p class="facts">
        <b class="bad">"{words.why_unserved(saved.draft.rules)} "</b>
        if it.before is some(was) { <span>"They had {words.call(was.call)}."</span> }
      </p>
    } else {
      <dl class="facts">
        <div><dt>"Stop"</dt><dd class="cell"><StopChange it={it}/></dd></div>
        <div><dt>"Bus"</dt><dd class="cell"><BusChange it={it}/></dd></div>
        for measure in Measure.all {
          <div>
            <dt>{measure.label}</dt><dd class="cell"><Growth it={it} measure={measure}/></dd>
          </div>
        }
      </dl>
    }
    if @standing is some(standing) {
      <p class="last-told" class.bad={standing.due is not none}>{words.last_told(standing)}</p>
    }
    if it.arrangement is not none or desk.focus == :accepted {
      <footer>
        if desk.focus == :accepted {
          <ChoiceButtons family={it.family} has_choice={it.arrangement is not none}/>
        }
        if it.arrangement is some(arrangement) { <ChosenStop arrangement={arrangement}/> }
      </footer>
    }
    <button class="icon ghost" aria-label="Back to the totals" on.click={desk.leave_doorstep()}>
      <Icon name={icons.x}/>
    </button>
  </section>
}

fn matching(query: Str) -> List<Family> {
  district.families.filter(family => {
    text = "{family.name} {family.address} {family.children.map(it => it.name).join(" ")}"
    query.words().all(word => text_search.contains(text, word))
  })
}

pub view FamilySearch() {
  var query = ""

  fn pick(family: Family) {
    @query = ""
    desk.look_up(family)
  }

  <Combobox
    id="family-search"
    aria-label="Find a family"
    placeholder="Parent calling? Find the family"
    mode={:auto_highlight}
    no_options="No family, child or address matches."
    text={@query}
    options={matching(@query)}
    on.input={@query = value}
    on.pick={pick(value)}
  >
    view row(family) {
      <div class="cell">
        <b>{family.name}</b><small>" {words.first_names(family)} · {family.address}"</small>
      </div>
    }
  </Combobox>
}
