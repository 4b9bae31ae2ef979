// Asks about the reverts that couldn't be settled, since each may leave a reverted change
// announced, or cancel one that ships.
import icons { Icon }

import ./doubts { Doubt, Problem }
import ./draft
import ./messages { Message }
import ./outcomes
import ./pairing
import ./picker { Picker }

const most_candidates = 50

table explanation(problem: Problem) -> Str {
  :unmatched     => "This revert names nothing in your log. That's fine if it undoes part of an earlier release."
  :partial_merge => "This reverts a merge, and the log doesn't list all that the merge brought in. Paste git log --parents to cancel the rest."
  :lookalike     => "Two lines about this change read alike, and the log doesn't show whether one is a new try. Replace the log with the output of git log to be sure."
  :beyond_log    => "This also reverts a commit that isn't in your log. If users have that change, add a line to the log to say that it's gone."
  :loose         => "This revert names only a topic or a number. Anything that it took from an earlier release isn't in the notes. It canceled:"
  :footer        => "This revert cancels a line that was read as a footer of the one above it. Bullets or hashes would make it a change of its own."
  :lost_work     => "Some of this request was reverted, so check that your wording doesn't name what's gone. These were canceled:"
}

fn change_label(at: Int) -> Text {
  "{draft.messages[at].text} · {outcomes.citation(draft.groups, at)}"
}

// The lines of the log that go below a problem's explanation.
fn quotes(doubted: Int, problem: Problem) -> List<Text> {
  match problem {
    :loose => draft.groups.history.canceled_by(doubted).map(at => change_label(at))
    :footer => doubts.lost_footers(draft.groups.history, doubted)
    :lost_work =>
      (draft.groups.request_folds.losses.get(doubted) else []).map(at => change_label(at))
    else => []
  }
}

view PairPicker(revert: Message, at: Int, on.close) {
  var search = ""
  live found = pairing.candidates(draft.groups.history, at, @search)

  fn pick(change: Int) {
    draft.revise(
      it => pairing.pair(edit it, revert, pairing.anchor_for(draft.groups.history, at, change))
    )
    on.close()
  }

  <Picker
    question="Which change does it revert?"
    search_label="Search the changes"
    no_options="No change matches."
    search={edit @search}
    options={@found[..min(@found.size, most_candidates)]}
    on.pick={pick(value)}
    on.close={on.close()}
  >
    view row(change) { {change_label(change)} }
    <code>{revert.text}</code>
  </Picker>
}

fn put_to_rest(doubt: Doubt, message: Message) {
  if doubt.problems.has(:lost_work) {
    draft.revise(it => doubts.accept_losses(edit it, draft.groups, doubt.at))
  } else {
    draft.revise(it => doubts.mark_checked(edit it, message))
  }
}

view Question(doubt: Doubt) {
  var is_picking = false
  doubted = draft.messages.get(doubt.at) else return

  <li>
    <Icon name={icons.triangle_alert}/>
    <div>
      <p class="doubted">{doubted.text}</p>
      for problem in doubt.problems key problem {
        lines = quotes(doubt.at, problem)
        <p>{explanation(problem)}</p>
        if not lines.is_empty() {
          <ul class="quotes">
            for index, line in lines key index { <li>{line}</li> }
          </ul>
        }
      }
      <div class="row">
        if doubt.problems.any(problem => problem is :unmatched | :loose) {
          <button class="small" on.click={@is_picking = true}>"Choose what it reverts"</button>
        }
        <button class="small ghost" on.click={put_to_rest(doubt, doubted)}>"It's fine"</button>
      </div>
    </div>
    if @is_picking {
      <PairPicker revert={doubted} at={doubt.at} on.close={@is_picking = false}/>
    }
  </li>
}

pub view Doubts() {
  live open = doubts.find(draft.groups.history, draft.choices)
  live titles = doubts.about_titles(draft.groups, draft.choices)

  if not @open.is_empty() or not @titles.is_empty() {
    <ul class="doubts" aria-label="Reverts to check">
      for doubt in @open { <Question doubt={doubt}/> }
      for doubt in @titles { <Question doubt={doubt}/> }
    </ul>
  }
}
