// The families whose walk has closed since their notice, and who won't get another.
import icons { Icon }
import ../rules/record { PhoneCall }
import ../sent
import ../words

pub view PhoneList(phone_calls: [PhoneCall]) {
  <section class="panel phone-list screen-only" aria-labelledby="phone-list">
    <hgroup>
      <h3 id="phone-list"><Icon name={icons.phone}/>"Call these families"</h3>
      <p>
        "They were told to use a crossing that has lost its guard. Their stop, bus and time stay the same."
      </p>
    </hgroup>
    <ul class="list">
      for phone_call in phone_calls key phone_call.family.name {
        <li>
          <div>
            <b>"{phone_call.family.name} family"</b>
            <small>"{words.first_names(phone_call.family)} · {phone_call.family.address}"</small>
            <p>{words.phone_call(phone_call)}</p>
          </div>
          <button
            aria-label="Mark as called: {phone_call.family.name} family"
            on.click={sent.mark_phoned(phone_call)}
          >
            <Icon name={icons.check}/>"Mark as called"
          </button>
        </li>
      }
    </ul>
  </section>
}
