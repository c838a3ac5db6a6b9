// The keyboard's shortcuts, and the buttons in the top bar.
import icons { Icon }
import widgets/dialog
import widgets/shortcuts { Command }
import widgets/toasts
import ../desk
import ../saved
import ../sent

type Action = next | previous | accept | decline | find | undo | redo | help

const commands: List<Command<Action>> = [
  Command { id: :next, label: "Next change", keys: "j" },
  Command { id: :previous, label: "Previous change", keys: "k" },
  Command { id: :accept, label: "Accept this change", keys: "a" },
  Command { id: :decline, label: "Decline this change", keys: "d" },
  Command { id: :find, label: "Find a family", keys: "/" },
  Command { id: :undo, label: "Undo", keys: "mod+z" },
  Command { id: :redo, label: "Redo", keys: "mod+shift+z" },
  Command { id: :help, label: "Help", keys: "?" },
]

var listener = shortcuts.Listener()
var shows_help = false
var asks_to_start_over = false

pub fn press(key: KeyEvent) {
  // A key mustn't decide on a change that isn't on the screen.
  shown = if desk.screen == :review { desk.focused_change } else { none }
  match @listener.press(key, commands) else return {
    :next => desk.step(1)
    :previous => desk.step(-1)
    :accept => desk.decide(shown else return, :accepted)
    :decline => desk.decide(shown else return, :declined)
    :find => Window.focus("family-search")
    :undo => saved.step_back()
    :redo => saved.step_forward()
    :help => @shows_help = true
  }
}

pub view Buttons() {
  <Tool label="Undo" disabled={not saved.can_undo} on.click={saved.step_back()}>
    <Icon name={icons.undo_2}/>
  </Tool>
  <Tool label="Redo" disabled={not saved.can_redo} on.click={saved.step_forward()}>
    <Icon name={icons.redo_2}/>
  </Tool>
  <Tool
    label="Start over"
    disabled={saved.is_untouched and not sent.has_record and not sent.has_printout}
    on.click={@asks_to_start_over = true}
  >
    <Icon name={icons.eraser}/>
  </Tool>
  <Tool label="Help" on.click={@shows_help = true}><Icon name={icons.info}/></Tool>
  if @asks_to_start_over { <StartOver on.close={@asks_to_start_over = false}/> }
  if @shows_help { <Help/> }
}

view StartOver(on.close) {
  var forgets_sent = false

  fn start_over() {
    saved.start_over()
    desk.look_at(:proposal)
    if @forgets_sent {
      sent.forget()
      toasts.show("Back to the original proposal, with no notices marked as sent.")
    } else {
      toasts.show("Back to the original proposal. Undo brings your work back.")
    }

    on.close()
  }

  <dialog.AlertDialog aria-label="Start over?" on.close={on.close()}>
    <form on.submit={start_over()}>
      <h2>"Start over?"</h2>
      <p>
        "This clears your verdicts, edits and chosen stops. Families who were sent a notice may then be due a correction."
      </p>
      <label>
        <input type="checkbox" aria-describedby="forgetting" checked={edit @forgets_sent}/>
        "Also forget which notices were sent"
      </label>
      <small id="forgetting" class="muted">
        "Forgetting can't be undone, and no corrections will be listed."
      </small>
      <footer>
        <button type="button" autofocus on.click={on.close()}>"Cancel"</button>
        <button class="danger">"Yes, start over"</button>
      </footer>
    </form>
  </dialog.AlertDialog>
}

view Tool(label: Str, children: view(), ...button) {
  <button class="icon ghost" aria-label={label} data-tip={label} ...>children()</button>
}

view Help() {
  <dialog.Dialog aria-label="How trips are worked out" on.close={@shows_help = false}>
    <div class="stack">
      <h2>"How trips are worked out"</h2>
      <p>
        "Each family walks to its nearest stop by road, never by a forbidden crossing. If that's over the walking limit, the family is unserved. A block is 0.20 mi."
      </p>
      <p>
        "To choose another stop for a family, find it with the search. A stop beyond the limit needs the parent's consent. While the stop is closed or too far, the choice is on hold."
      </p>
      <p>
        "A bus takes a minute for each block and each stop. Pickups are worked back from when it's due at school, where children then wait for the 8:00 bell. So a change at one stop can move the times of those before it."
      </p>
      <p>"The town and its families are invented. Your work is saved in this browser."</p>
      <shortcuts.Sheet commands={commands}/>
      <button on.click={@shows_help = false}>"Close"</button>
    </div>
  </dialog.Dialog>
}
