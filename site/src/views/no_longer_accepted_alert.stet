// Names the changes that her edits have left no longer accepted.
import icons { Icon }
import ../no_longer_accepted
import ../words

pub view NoLongerAcceptedAlert() {
  if not no_longer_accepted.listed.is_empty() {
    <div class="alert warning no-longer-accepted screen-only" role="alert">
      <Icon name={icons.triangle_alert}/>
      <ul>
        for change in no_longer_accepted.listed key change {
          <li>"No longer accepted: {words.change_title(change)}"</li>
        }
      </ul>
      <button class="small" on.click={no_longer_accepted.dismiss()}>"Dismiss"</button>
    </div>
  }
}
