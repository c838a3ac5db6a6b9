// The screen on which the proposal is redrawn, with the effect at each home shown as it's done.
import ../desk
import ../rules/grid { Corner }
import ../rules/impact { Comparison }
import ../rules/plan { Bus }
import ../rules/review { Review }
import ../saved
import ../town/millbrook { district }
import ../town/streets
import ./editor_forms { RulesForm, StopForm }
import ./figures { Figures }
import ./layers { Home, Routes, StopMark }
import ./town_map { CrossingMark, TownMap, corner_under }
import ./twin_maps { Legend, Loads }

data Drag { pointer: Int, from: Corner, to: Corner }

pub view Editor() {
  var picked = district.school
  var drag: Drag? = none

  // A stop that's being dragged is tried where it is, and nothing is saved until it's dropped.
  live tried = if @drag is some(held) {
    saved.draft.proposal.with_move(held.from, held.to)
  } else {
    saved.draft.proposal
  }

  live comparison = Review { ..saved.draft, proposal: @tried }.whole_proposal(district)

  <header class="heading">
    <hgroup>
      <h2>"Edit the proposal"</h2>
      <p>
        "Drag a stop to move it, or pick a corner to add, transfer or remove one. A change that you alter has to be decided again."
      </p>
    </hgroup>
    <button class="primary" on.click={desk.open(:review)}>
      "Review {desk.proposed_changes.size.with_noun("change", "changes")}"
    </button>
  </header>
  <div class="editor">
    <div class="stack">
      <div class="map-card">
        <EditableMap
          comparison={@comparison}
          picked={edit @picked}
          drag={edit @drag}
          on.drop_stop={saved.redraw(plan => plan.with_move(value.from, value.to))}
        />
        <Loads service={@comparison.after}/>
      </div>
      <Legend/>
    </div>
    <div class="stack">
      <StopForm picked={edit @picked}/>
      <RulesForm/>
      <Figures impacts={@comparison.impacts()}/>
    </div>
  </div>
}

view EditableMap(
  comparison: Comparison,
  edit picked: Corner,
  edit drag: Drag?,
  on.drop_stop: Drag,
) {
  live ringed = @drag?.to else @picked

  fn pick_up(event: PointerEvent) {
    if event.button != 0 or @drag is not none { return }
    @picked = corner_under(event)
    if saved.draft.proposal.stops.has(@picked) {
      @drag = Drag { pointer: event.id, from: @picked, to: @picked }
    }
  }

  // Over another stop, the one that's held goes back to where it came from.
  fn follow(event: PointerEvent) {
    under = corner_under(event)
    is_taken = saved.draft.proposal.stops.has(under)
    if edit @drag is some(held) and held.pointer == event.id {
      held.to = if is_taken { held.from } else { under }
    }
  }

  fn put_down(event: PointerEvent) {
    held = copy (@drag else return)
    if held.pointer != event.id { return }
    @picked = held.to
    on.drop_stop(held)
    @drag = none
  }

  <TownMap
    role="img"
    aria-label="The proposed stops"
    tabindex="-1"
    on.pointerdown={pick_up(event)}
    on.pointermove={follow(event)}
    on.pointerup={put_down(event)}
    on.pointercancel={@drag = none}
    on.keydown.escape={@drag = none}
  >
    <Routes service={comparison.after} featured={Bus.all}/>
    <circle class="ring" r="17" transform={town_map.place(@ringed.spot())}/>
    for crossing in streets.crossings {
      is_forbidden = comparison.after.rules.forbidden.has(crossing.spot)
      <CrossingMark
        crossing={crossing}
        is_forbidden={is_forbidden}
        role="presentation"
        on.pointerdown={event.stop_propagation()}
        on.click={saved.change(it => it.rules.set_guard(crossing.spot, is_forbidden))}
      />
    }
    for it in comparison.impacts() key it.family.name {
      if it.after is some(trip) and trip.call.corner == @ringed {
        <polyline class="walk" points={town_map.points(trip.walk.path)}/>
      }
      <Home family={it.family} effect={it.effect()}/>
    }
    for call in comparison.after.calls.values() key call.corner {
      <StopMark call={call} is_ringed={false}/>
    }
  </TownMap>
}
