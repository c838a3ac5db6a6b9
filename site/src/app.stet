// Compares current and proposed school bus routes from each rider's doorstep.
import icons { Icon }
import widgets/dialog
import widgets/tabs
import widgets/toasts
import widgets/tooltips
import ./desk { Screen }
import ./saved
import ./sent
import ./town/millbrook
import ./views/commands
import ./views/doorstep { FamilySearch }
import ./views/editor { Editor }
import ./views/marking
import ./views/no_longer_accepted_alert { NoLongerAcceptedAlert }
import ./views/notices { Notices }
import ./views/review_screen { ReviewScreen }
import ./views/stop_lists { StopLists }

// Notices are marked only after a yes. If they read differently from the printout, she was asked
// which she sent, and picked these.
claim before sent.mark_sent(marked, printout) {
  (dialog.confirm returned true and (printout is none or printout?.text == marked.text))
    or any marking.ask_which(printed, _) returned picked {
      printout == printed and picked == marked
    }
}

view Page() {
  <div on.keydown={commands.press(event)}>
    <TopBar/>
    <main>
      <tabs.Panel id="screens" class="screen">
        if saved.is_unreadable {
          <p class="alert warning screen-only" role="alert">
            "Your saved review couldn't be read, so this may not be your latest work."
          </p>
        }
        if sent.is_record_unreadable {
          <p class="alert warning screen-only" role="alert">
            "The record of sent notices couldn't be read, so some families may need a correction that isn't listed."
          </p>
        }
        match desk.screen {
          :review => <ReviewScreen/>
          :editor => <Editor/>
          :stop_lists => <StopLists service={desk.outcome.after}/>
          :notices => <Notices/>
        }
        // Undo and Redo can make an edit from any screen.
        <NoLongerAcceptedAlert/>
      </tabs.Panel>
    </main>
    <dialog.ConfirmDialog/>
    <toasts.ToastList/>
    <tooltips.Tooltips/>
  </div>
}

view TopBar() {
  <header class="top-bar screen-only">
    <span class="logo"><Icon name={icons.bus}/></span>
    <hgroup>
      <h1>"Bus Route Change Impact"</h1>
      <p>"{millbrook.school_name}, morning routes"</p>
    </hgroup>
    <tabs.Tabs
      id="screens"
      aria-label="Screens"
      items={Screen.all}
      selected={desk.screen}
      on.select={desk.open(value)}
    >
      view label(screen) {
        <span>{screen.label}</span>
        if screen == :notices {
          <span class="badge notice-count">"{desk.due_notices.size}"</span>
          if not desk.due_phone_calls.is_empty() {
            <span class="badge danger phone-count">
              <Icon name={icons.phone}/>"{desk.due_phone_calls.size} to call"
            </span>
          }
        }
      }
    </tabs.Tabs>
    <div class="tools"><FamilySearch/><commands.Buttons/></div>
  </header>
}
