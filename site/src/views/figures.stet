// The totals for a comparison, counted in children.
import icons { Icon }
import ../rules/impact { Impact, Measure, Tally, children_with }
import ../words

pub view Figures(impacts: [Impact]) {
  live stranded = children_with(impacts, :stranded)

  <dl class="figures">
    <Figure label="Walk farther" measure={:walk} impacts={impacts}>
      <Icon name={icons.footprints}/>
    </Figure>
    <Figure label="Ride longer" measure={:ride} impacts={impacts}><Icon name={icons.bus}/></Figure>
    <Figure label="Wait longer for the bell" measure={:wait} impacts={impacts}>
      <Icon name={icons.hourglass}/>
    </Figure>
    <div>
      <dt><Icon name={icons.map_pin_off}/>"Lose the bus"</dt>
      <dd class="count" class.bad={@stranded > 0}>{words.children(@stranded)}</dd>
      <dd>
        "{children_with(impacts, :gained)} newly served · {children_with(impacts, :unserved)} still unserved"
      </dd>
    </div>
  </dl>
}

view Figure(label: Str, measure: Measure, impacts: [Impact], children: view()) {
  live tally = impact.tally(impacts, measure)

  <div>
    <dt>children() {label}</dt>
    <dd class="count" class.worse={@tally.more > 0}>{words.children(@tally.more)}</dd>
    <dd>{detail(@tally, measure)}</dd>
  </div>
}

fn detail(tally: Tally, measure: Measure) -> Text {
  var parts = List<Text>()
  if tally.more > 0 { parts.push("by up to {words.amount(measure, tally.worst)}") }
  if tally.less > 0 { parts.push("shorter for {tally.less}") }
  if parts.is_empty() { "no change" } else { parts.join(" · ") }
}
