// The screen on which changes are compared, and accepted or declined.
import icons { Icon }
import ../desk { Focus }
import ../rules/changes { Change }
import ../words
import ./change_list { ChangeList }
import ./doorstep { Doorstep }
import ./figures { Figures }
import ./rider_table { RiderTable }
import ./twin_maps { TwinMaps }
import ./parts { AlertBadge, WarningBadge }
import ../saved

pub view ReviewScreen() {
  <div class="review">
    <ChangeList/>
    <div class="comparison">
      <Heading/>
      <div id="summary">
        if desk.doorstep is some(it) {
          <Doorstep it={it}/>
        } else {
          <Figures impacts={desk.impacts}/>
        }
      </div>
      <TwinMaps comparison={desk.comparison} titles={map_titles(desk.focus)}/>
      <section class="panel"><RiderTable impacts={desk.impacts}/></section>
    </div>
  </div>
}

table map_titles(focus: Focus) -> (Str, Str) {
  :proposal  => ("Current", "Proposed")
  :accepted  => ("Current", "Revised")
  :change(_) => ("Without this change", "With this change")
}

view Heading() {
  <header class="heading">
    <hgroup>
      match desk.focus {
        :proposal => {
          <Title text="The whole proposal"/>
          <p>
            "This is what accepting everything would do. Pick a home to see it from that doorstep."
          </p>
        }
        :accepted => {
          <Title text="Accepted so far"/>
          <p>{desk.basis}</p>
        }
        :change(change) => {
          <Title text={words.change_title(change)}/>
          <p>{words.change_detail(change)}</p>
        }
      }
    </hgroup>
    <div class="row">
      if desk.focused_change is some(change) { <Decision change={change}/> }
      if desk.focus == :accepted {
        <button class="primary" on.click={desk.open(:stop_lists)}>
          "See the stop lists"<Icon name={icons.arrow_right}/>
        </button>
      }
      if desk.focus == :proposal and not desk.proposed_changes.is_empty() {
        <button class="primary" on.click={desk.step(1)}>
          "Review the changes"<Icon name={icons.arrow_right}/>
        </button>
      }
    </div>
  </header>
}

view Title(text: Str) {
  <div class="row" aria-live="polite">
    <h2>{text}</h2>
    for warning in desk.comparison.warnings() key warning {
      <WarningBadge warning={warning}/>
    }
    if desk.focused_change is not none {
      for relief in desk.comparison.reliefs() {
        <AlertBadge class="warning relief" text={words.relief(relief)}/>
      }
      for family in desk.comparison.put_on_hold() key family.name {
        <AlertBadge
          class="warning hold"
          text="Puts the {family.name} family's chosen stop on hold"
        />
      }
    }
  </div>
}

// A verdict doesn't move on to the next change, or a double click would accept one unseen.
view Decision(change: Change) {
  live verdict = saved.draft.verdict(change)

  <button
    class="decline"
    aria-pressed={@verdict == :declined}
    on.click={desk.decide(change, :declined)}
  >
    <Icon name={icons.x}/>"Decline"
  </button>
  <button
    class="accept"
    class.primary={@verdict == :undecided}
    aria-pressed={@verdict == :accepted}
    on.click={desk.decide(change, :accepted)}
  >
    <Icon name={icons.check}/>"Accept"
  </button>
  <button class.primary={@verdict != :undecided} on.click={desk.step(1)}>
    "Next"<Icon name={icons.arrow_right}/>
  </button>
}
