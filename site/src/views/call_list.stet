// The families whose walk has closed since their notice, and who won't get another.
import icons { Icon }
import ../rules/record { Detour }
import ../sent
import ../words

pub view CallList(detours: [Detour]) {
  <section class="panel call-list screen-only" aria-labelledby="call-list">
    <hgroup>
      <h3 id="call-list"><Icon name={icons.phone}/>"Call these families"</h3>
      <p>
        "They were told to use a crossing that has lost its guard. Their stop, bus and time stay the same."
      </p>
    </hgroup>
    <ul class="list">
      for detour in detours key detour.family.name {
        <li>
          <div>
            <b>"{detour.family.name} family"</b>
            <small>"{words.first_names(detour.family)} · {detour.family.address}"</small>
            <p>{words.detour(detour)}</p>
          </div>
          <button
            aria-label="Mark as called: {detour.family.name} family"
            on.click={sent.mark_called(detour)}
          >
            <Icon name={icons.check}/>"Mark as called"
          </button>
        </li>
      }
    </ul>
  </section>
}
