// Names the accepted changes that her edits have taken back.
import icons { Icon }
import ../saved
import ../words

pub view TakenBack() {
  <div class="alert warning taken-back screen-only" role="alert">
    <Icon name={icons.triangle_alert}/>
    <ul>
      for change in saved.taken_back key change {
        <li>"No longer accepted: {words.change_title(change)}"</li>
      }
    </ul>
    <button class="small" on.click={saved.dismiss_taken_back()}>"Dismiss"</button>
  </div>
}
