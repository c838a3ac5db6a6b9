// Printing the notices that are due, and marking them as sent. Printing or downloading keeps a
// printout. Marking asks first, and asks which were sent if they differ from that printout.
import browser
import icons { Icon }
import widgets/dialog
import widgets/toasts
import ../desk
import ../letters
import ../rules/record { Batch }
import ../sent

pub view Buttons() {
  live is_none_due = desk.due_notices.is_empty()
  live shown = Batch(desk.due_notices, letters.joined_text(desk.due_letters))

  fn download() {
    sent.keep_printout(@shown)
    Files.download(File([@shown.text], "notices.txt"))
  }

  fn print() {
    sent.keep_printout(@shown)
    Window.print()
  }

  <div class="row">
    <button disabled={@is_none_due} on.click={download()}>
      <Icon name={icons.download}/>"Download text"
    </button>
    <button class="primary" disabled={@is_none_due} on.click={print()}>
      <Icon name={icons.printer}/>"Print"
    </button>
    <button disabled={@is_none_due and not sent.has_printout} on.click={ask_to_mark_sent(@shown)}>
      <Icon name={icons.mail_check}/>"Mark as sent"
    </button>
  </div>
}

data Question { printed: Batch, shown: Batch }

var question: Question? = none
var answer: Batch? = none

// Another tab may change the list while she's being asked, so this keeps the one that she saw.
action ask_to_mark_sent(take shown: Batch) {
  skip if running

  loop {
    printout = sent.newest_printout()
    chosen = if printout is some(printed) and shown.differs_from(printed) {
      await ask_which(printed, shown) else return
    } else if not shown.told.is_empty() and await confirm(shown) {
      copy shown
    } else {
      return
    }

    if sent.mark_sent(chosen, printout) {
      toasts.show("Marked {count(chosen)} as sent.")
      return
    }
  }
}

fn count(batch: Batch) -> Text { batch.told.size.with_noun("notice", "notices") }

const detail = "Later notices will start from what these families were told. This can't be undone."

fn confirm(shown: Batch) -> Bool {
  await dialog.confirm("Mark {count(shown)} as sent?", detail, accept: "Yes, they're sent")
}

// This is none if she cancels.
fn ask_which(printed: Batch, shown: Batch) -> Batch? {
  @question = Question { printed, shown }
  await until @question is none
  @answer.take()
}

fn reply(take chosen: Batch?) {
  @answer = chosen
  @question = none
}

pub view WhichWereSent() {
  if @question is some(it) {
    <dialog.AlertDialog
      class="which-were-sent"
      aria-labelledby="which-were-sent"
      on.close={reply(none)}
    >
      <h2 id="which-were-sent">
        "The notices have changed since you last printed or downloaded them."
      </h2>
      <p>"Which did you send? {detail}"</p>
      <footer>
        <button autofocus on.click={reply(none)}>"Cancel"</button>
        <button on.click={reply(it.printed)}>"Mark the {it.printed.told.size} printed"</button>
        if not it.shown.told.is_empty() {
          <button on.click={reply(it.shown)}>"Mark the {it.shown.told.size} on screen"</button>
        }
      </footer>
    </dialog.AlertDialog>
  }
}
