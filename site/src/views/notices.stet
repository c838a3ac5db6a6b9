// A notice for each family whose stop, bus or pickup time differs from what it was last told.
import browser
import icons { Icon }
import widgets/toasts
import ../desk
import ../letters { Letter }
import ../sent
import ../words
import ./marking
import ./parts { AlertBadge, WarningBadge }
import ./phone_list { PhoneList }

pub view Notices() {
  live let_down = sent.record.children_let_down(desk.outcome)

  <header class="heading screen-only">
    <hgroup>
      <div class="row">
        <h2>"Notices for families"</h2>
        for warning in desk.outcome.warnings() key warning { <WarningBadge warning={warning}/> }
        if @let_down > 0 {
          <AlertBadge class="danger broken-promise" text={words.broken_promise(@let_down)}/>
        }
      </div>
      <p>
        "A notice is due for {desk.due_letters.size} of {desk.outcome.after.assignments.size} families. {desk.basis}"
      </p>
    </hgroup>
    <marking.Buttons/>
  </header>
  <marking.WhichWereSent/>
  if sent.is_printout_unreadable {
    <p class="alert warning screen-only" role="alert">
      "Your last printout couldn't be read, so check that these are the notices that you sent before you mark them."
    </p>
  }
  if not desk.due_phone_calls.is_empty() { <PhoneList phone_calls={desk.due_phone_calls}/> }
  if desk.due_letters.is_empty() {
    <div class="empty">
      <Icon name={icons.mail}/>
      <p>
        if sent.has_record { "No more notices are due." } else { "No family needs a notice yet." }
      </p>
      <button on.click={desk.open(:review)}>"Go to the review"</button>
    </div>
  }
  <div class="notices">
    for letter in desk.due_letters key letter.to { <Notice letter={letter}/> }
  </div>
}

action copy_letter(take letter: Letter) {
  restart if running

  if await Clipboard.write(letter.text()) {
    toasts.show("Copied the {letter.to}'s notice.")
  } else {
    toasts.show("This browser wouldn't copy it.", kind: :error)
  }
}

view Notice(letter: Letter) {
  <article class="panel letter" class.ends-service={letter.facts.is_empty()}>
    <h3>"{letter.to} " <small>{letter.address}</small></h3>
    if letter.correction is some(line) { <p class="correction">{line}</p> }
    <p>{letter.opening}</p>
    <dl>
      for fact in letter.facts {
        <dt>{fact.label}</dt>
        <dd>
          if fact.was is some(was) {
            <mark>{fact.value}</mark>
            <small>" was {was}"</small>
          } else {
            {fact.value}
          }
        </dd>
      }
    </dl>
    for line in letter.where_not_to_cross { <p class="do-not-cross bad">{line}</p> }
    if letter.where_to_cross is some(line) { <p class="where-to-cross">{line}</p> }
    if letter.arrangement is some(line) { <p>{line}</p> }
    <p>{letter.closing}</p>
    <small>{letters.sender}</small>
    <button
      class="icon ghost screen-only"
      aria-label="Copy the {letter.to}'s notice"
      data-tip="Copy"
      on.click={copy_letter(letter)}
    >
      <Icon name={icons.clipboard_copy}/>
    </button>
  </article>
}
