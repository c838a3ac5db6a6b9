// The doorstep's line about a chosen stop, and the dialog in which one is chosen.
import fields
import icons { Icon }
import extra/data_table { column }
import widgets/dialog
import ../desk
import ../rules/choices { Arrangement, Choice, is_in_force }
import ../rules/offers { Offer }
import ../rules/town { Family }
import ../rules/walks
import ../town/millbrook { district }
import ../town/streets { corner_name }
import ../words
import ./parts { AlertBadge, BusBadge }

pub view ChosenStop(arrangement: Arrangement) {
  <p class="chosen-stop">
    <span>"Chosen stop: " <b>{words.chosen_stop(arrangement)}</b></span>
    if words.agreed_walk(arrangement) is some(walk) {
      <span>", with an agreed walk of {walk}"</span>
    }
    " "
    <span class="badge choice-status {if is_in_force(arrangement) { "success" } else { "warning" }}">
      {words.choice_status(arrangement.status)}
    </span>
  </p>
}

pub view ChoiceButtons(family: Family, has_choice: Bool) {
  var is_choosing = false

  fn use_nearest() {
    desk.choose(family, none)
    Window.focus("choose-stop")
  }

  <div class="row">
    <button id="choose-stop" class="small" on.click={@is_choosing = true}>
      <Icon name={icons.map_pin}/>"Choose a stop"
    </button>
    if has_choice {
      <button class="small" on.click={use_nearest()}>"Use the nearest stop"</button>
    }
  </div>
  if @is_choosing {
    <StopChooser family={family} on.close={@is_choosing = false}/>
  }
}

data OfferRow { position: Int, stop: Text, bus: Text, pickup: Text, walk: Text, crossings: Text }
OfferRow is fields.Fields

fn rows(offered: [Offer]) -> List<OfferRow> {
  List.filled_by(offered.size, position => {
    trip = offered[position].trip
    OfferRow {
      position,
      stop: corner_name(trip.call.corner),
      bus: words.bus_name(trip.call.bus),
      pickup: words.clock(trip.call.pickup),
      walk: words.miles(trip.walk.lots()),
      crossings: words.guarded_crossings(trip.walk) else "None",
    }
  })
}

view StopChooser(family: Family, on.close) {
  live service = desk.outcome.after
  live assignment = @service.assignments.first_where(it => it.family == family)
    else panic("every family has an assignment")
  live offered = offers.stops_for(@assignment, @service, district.plan)
  live columns = [
    column("stop", "Stop", sortable: false),
    column("bus", "Bus", sortable: false),
    column("pickup", "Pickup", sortable: false),
    column("walk", "Walk", sortable: false),
    column("crossings", "Guarded crossings", sortable: false, cell_class: "wrap"),
    column("load", "With this family", has_data: false),
    column("choose", "Choice", cell_class: "wrap", has_data: false),
  ]
  live table = data_table.table(rows(@offered), row => row.stop, @columns, parts.one_page)

  fn choose(choice: Choice) {
    desk.choose(family, choice)
    on.close()
  }

  <dialog.Dialog class="stop-chooser" aria-labelledby="stop-chooser" on.close={on.close()}>
    <div class="stack">
      <hgroup>
        <h2 id="stop-chooser">"Choose a stop for the {family.name} family"</h2>
        <p>
          "{words.first_names(family)} · {family.address}. A walk over {words.miles(@service.rules.limit)} needs the parent's consent."
        </p>
      </hgroup>
      <data_table.Table
        table={@table}
        label="Stops on offer"
        class="offers"
        empty="No stop is within a safe walk of {words.miles(walks.max_limit)}."
      >
        view cell(row, field) {
          offer = @offered.get(row.position) else return
          match field {
            "bus" => <BusBadge bus={offer.trip.call.bus}/>
            "load" => <Load offer={offer}/>
            // Consent is to one length, so another tab's edit that alters the walk takes it back.
            "choose" => <ChooseButton
              key={offer.trip.walk.lots()}
              offer={offer}
              on.choose={choose(value)}
            />
            else => "{@table.cell_text(row, field)}"
          }
        }
      </data_table.Table>
      <footer><button autofocus on.click={on.close()}>"Cancel"</button></footer>
    </div>
  </dialog.Dialog>
}

view Load(offer: Offer) {
  live seats = offer.trip.call.bus.seats

  <div>"{offer.load} of {@seats} seats "</div>
  if offer.load > @seats {
    <AlertBadge class="danger" text="Overloaded by {offer.load - @seats}"/>
  }
}

view ChooseButton(offer: Offer, on.choose: Choice) {
  var has_consent = false

  live choice = offer.choice(@has_consent)

  <div class="row">
    if offer.needs_consent {
      <label>
        <input type="checkbox" checked={edit @has_consent}/>
        "The parent agrees to walk {words.miles(offer.trip.walk.lots())}"
      </label>
    }
    <button
      class="small end"
      aria-label="Choose {corner_name(offer.trip.call.corner)}"
      disabled={@choice is none}
      on.click={on.choose(@choice else return)}
    >
      "Choose"
    </button>
  </div>
}
