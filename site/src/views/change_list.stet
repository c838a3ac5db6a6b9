// The list of changes to work through, each with what it would cost.
import icons { Icon }
import ../desk { Focus }
import ../rules/review { Verdict }
import ../rules/impact { Comparison }
import ../saved
import ../town/millbrook { district }
import ../words

pub view ChangeList() {
  live total = desk.proposed_changes.size

  task keep_in_view {
    restart on desk.focus

    Window.scroll_into_view("current-entry")
  }

  <nav class="change-list" aria-label="Changes">
    <Entry focus={:proposal} title="Whole proposal" comparison={desk.whole_proposal}>
      {@total.with_noun("change", "changes")}
    </Entry>
    <p class="progress">
      "{@total - desk.undecided_count} of {@total} decided"
      <progress
        aria-label="Changes decided"
        max={max(@total, 1)}
        value={@total - desk.undecided_count}
      ></progress>
    </p>
    for change in desk.proposed_changes key change {
      <Entry
        focus={:change(change)}
        title={words.change_title(change)}
        verdict={saved.draft.verdict(change)}
        comparison={saved.draft.preview(district, change)}
      >
        "{change.kind().label} · {words.change_buses(change)}"
      </Entry>
    }
    <Entry focus={:accepted} title="Accepted so far" comparison={desk.outcome}>
      {desk.accepted_count.with_noun("change", "changes")}
    </Entry>
  </nav>
}

view Entry(
  focus: Focus,
  title: Str,
  comparison: Comparison,
  verdict: Verdict? = none,
  children: view(),
) {
  <button
    id={if desk.focus == focus { "current-entry" } else { none }}
    class="entry plain"
    class.change={verdict is not none}
    aria-current={desk.focus == focus}
    on.click={desk.look_at(focus)}
  >
    <span class="verdict" data-verdict={verdict?.name}>
      match verdict {
        some(:accepted) => <Icon name={icons.circle_check}/>
        some(:declined) => <Icon name={icons.circle_slash}/>
        some(:undecided) => <Icon name={icons.circle_dashed}/>
        none => <Icon name={if focus == :proposal { icons.map } else { icons.list_checks }}/>
      }
      if verdict is some(it) { <span class="sr-only">"{it.name} "</span> }
    </span>
    <small class="kind">children()</small>
    <b>{title}</b>
    <small class="cost">
      for warning in comparison.warnings() key warning {
        <span class="bad">"{words.warning(warning)}. "</span>
      }
      if comparison.warnings().is_empty() { {words.cost(comparison)} }
    </small>
  </button>
}
