import icons { Icon }
import widgets/tooltips
import ./rules/impact { Comparison }
import ./rules/service { Service }
import ./town/millbrook { district }
import ./views/twin_maps { TwinMaps }

live comparison = Comparison {
  before: Service(district, district.plan, district.rules),
  after: Service(district, millbrook.proposal, district.rules),
}

view Page() {
  <header class="top-bar">
    <span class="logo"><Icon name={icons.bus}/></span>
    <hgroup>
      <h1>"Bus Route Change Impact"</h1><p>"{millbrook.school_name}, morning routes"</p>
    </hgroup>
  </header>
  <main class="screen"><TwinMaps comparison={@comparison} titles={("Current", "Proposed")}/></main>
  <tooltips.Tooltips/>
}
