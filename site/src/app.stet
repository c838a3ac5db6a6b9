import icons { Icon }
import widgets/tooltips
import ./town/millbrook
import ./views/doorstep { FamilySearch }
import ./views/review_screen { ReviewScreen }

view Page() {
  <header class="top-bar">
    <span class="logo"><Icon name={icons.bus}/></span>
    <hgroup>
      <h1>"Bus Route Change Impact"</h1><p>"{millbrook.school_name}, morning routes"</p>
    </hgroup>
    <div class="tools"><FamilySearch/></div>
  </header>
  <main class="screen"><ReviewScreen/></main>
  <tooltips.Tooltips/>
}
