// Asks about the reverts that couldn't be settled, since each may leave a reverted change
// announced.
import icons { Icon }
import widgets/combobox
import widgets/dialog

import ./doubts { Doubt, Problem }
import ./draft
import ./messages { Message }
import ./outcomes

const most_candidates = 50

table explanation(problem: Problem) -> Str {
  :unmatched     => "This revert names nothing in your log. That's fine if it undoes part of an earlier release."
  :partial_merge => "This reverts a merge, and the log doesn't list all that the merge brought in. Paste git log --parents to cancel the rest."
  :lookalike     => "Two lines about this change read alike, and the log doesn't show whether one is a new try. Replace the log with the output of git log to be sure."
  :beyond_log    => "This also reverts a commit that isn't in your log. If users have that change, add a line to the log to say that it's gone."
}

view Picker(revert: Message, at: Int, on.close) {
  var search = ""
  live found = doubts.candidates(draft.groups.history, at, @search)

  fn pick(change: Int) {
    draft.revise(
      it => doubts.pair(edit it, revert, doubts.anchor_for(draft.groups.history, change))
    )
    on.close()
  }

  <dialog.Dialog aria-label="Which change does it revert?" on.close={on.close()}>
    <h2>"Which change does it revert?"</h2>
    <p><code>{revert.text}</code></p>
    <combobox.Combobox
      aria-label="Search the changes"
      placeholder="Search the changes"
      class="search"
      autofocus
      mode={:always_open}
      no_options="No surviving change matches."
      text={@search}
      options={@found[..min(@found.size, most_candidates)]}
      on.input={@search = value}
      on.pick={pick(value)}
    >
      view row(change) {
        "{draft.timeline[change].text} · {outcomes.citation(draft.groups, change)}"
      }
    </combobox.Combobox>
    <footer><button on.click={on.close()}>"Cancel"</button></footer>
  </dialog.Dialog>
}

view Question(doubt: Doubt) {
  var is_picking = false
  revert = draft.timeline.get(doubt.at) else return

  <li>
    <Icon name={icons.triangle_alert}/>
    <div>
      <p class="doubted">{revert.text}</p>
      <p>{explanation(doubt.problem)}</p>
      <div class="row">
        if doubt.problem == :unmatched {
          <button class="small" on.click={@is_picking = true}>"Choose what it reverts"</button>
        }
        <button
          class="small ghost"
          on.click={draft.revise(it => doubts.mark_checked(edit it, revert))}
        >
          "It's fine"
        </button>
      </div>
    </div>
    if @is_picking {
      <Picker revert={revert} at={doubt.at} on.close={@is_picking = false}/>
    }
  </li>
}

pub view Doubts() {
  live open = doubts.find(draft.groups.history, draft.choices)

  if not @open.is_empty() {
    <ul class="doubts" aria-label="Reverts to check">
      for doubt in @open { <Question doubt={doubt}/> }
    </ul>
  }
}
