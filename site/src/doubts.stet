// The questions that the log alone can't settle, and the maintainer's word that one is fine. Her
// other answer, which is to choose what a revert names, is in pairing.stet.
import ./choices { Anchor, Choices, Edit }
import ./groups { Groups }
import ./hashes
import ./history { History }
import ./messages { Message }
import ./naming

// `unmatched` names nothing in the log. `partial_merge` reverts a merge whose commits aren't known.
// `lookalike` reverts a change with two lines that the log can't tell apart.
// `beyond_log` reverts a commit that's in the log, and one that isn't.
// `loose` is matched only by a topic or a number.
// `footer` cancels a line that was read as a footer, and may be a breaking change of its own.
// `lost_work` isn't a revert's, but a request's, which keeps her title though some of it is
// reverted.
pub type Problem = unmatched | partial_merge | lookalike | beyond_log | loose | footer | lost_work

// One answer puts a revert to rest, so its question has all that she's to check.
pub data Doubt { key at: Int, problems: List<Problem> }

// A squash's own entry may be for something else altogether, and not tell users what it took away.
fn is_quiet_squash(message: Message) -> Bool {
  message.is_mixed_squash and not message.is_marked() and message.kind() != :feature
}

// With no hash, a line that reads like another may be a second copy or a new try. This gives the
// words of such lines, which a change shares with all the reverts that quote it.
fn doubled_words(messages: [Message]) -> Set<List<Text>> {
  var found = Set<List<Text>>(), seen = Map<Text, List<Anchor>>()
  for message in messages {
    edit earlier = seen.get_or_insert(message.signature, [])
    if earlier.any(other => (other.hash == "" or message.hash == "") and other.fits(message)) {
      found.add(message.subject.words)
    }

    earlier.push(Anchor.of(message))
  }

  found
}

// The revert leaves a change that it names, which is only right if that came later. Pastes that
// overlap may run either way, so they don't show that unless they give dates or parents. Nor does
// any log that has no dates, if the revert names a topic or a number.
fn may_be_too_early(history: History, at: Int) -> Bool {
  named = naming.named_by(history.messages, history.graph, at) else return false
  may_run_either_way =
    not history.graph.lists_parents and history.copy_of.any(first => first is not none)
  if not may_run_either_way and not named.is_loose() { return false }
  named.positions.any(
    change => history.survives_reverts(change)
      and not history.reverts[at].has(change)
      and not history.messages[change].is_later_than(history.messages[at])
  )
}

// What the log lacks to settle this revert.
fn gap_in_log(history: History, doubled: Set<List<Text>>, at: Int) -> Problem? {
  if history.copy_of[at] is not none { return none }
  if not history.reverts[at].is_empty() and may_be_too_early(history, at) { return :lookalike }
  if history.reverted_by[at] is not none { return none }
  (messages, targets) = (history.messages, history.reverts[at])
  if targets.is_empty() {
    return if messages[at].says_it_reverts() { :unmatched } else { none }
  }

  is_partial = targets.any(target => history.graph.may_have_brought_more(messages, target))
  if is_partial { return :partial_merge }
  is_quiet = history.is_reversal(at) or is_quiet_squash(messages[at])
  if messages[at].reverts_beyond_log and is_quiet { return :beyond_log }
  is_doubled = targets.any(target => doubled.has(messages[target].subject.words))
  if is_doubled { :lookalike } else { none }
}

fn problems_with(history: History, doubled: Set<List<Text>>, at: Int) -> List<Problem> {
  var found = [gap_in_log(history, doubled, at)].filter_map(gap => gap)
  if history.reverts[at].is_empty() or history.reverted_by[at] is not none { return found }
  if naming.named_by(history.messages, history.graph, at)?.is_loose() == true { found.push(:loose) }
  if not lost_footers(history, at).is_empty() { found.push(:footer) }
  found
}

// The footers that go with a standing revert. In a list that's newest first, the line before a
// revert is read as the revert's own footer.
pub fn lost_footers(history: History, revert: Int) -> List<Text> {
  claim if takes_a_footer(history, revert) { not result.is_empty() }

  var gone = history.canceled_by(revert)
  if history.is_reversal(revert) { gone.push(revert) }
  gone.flat_map(at => history.messages[at].doubtful_footers)
}

// A footer that may be a commit goes with this revert, whichever message it was read with.
pub spec fn takes_a_footer(history: History, at: Int) -> Bool {
  0 <= at < history.messages.size and any gone, message in history.messages {
    (history.reverts[at].has(gone) or (gone == at and history.is_reversal(at)))
      and history.copy_of[gone] is none
      and not message.doubtful_footers.is_empty()
  }
}

// This revert stands and cancels something, and she hasn't said that it's fine.
spec fn is_unchecked(history: History, choices: Choices, at: Int) -> Bool {
  0 <= at < history.messages.size
    and history.copy_of[at] is none
    and history.reverted_by[at] is none
    and not history.reverts[at].is_empty()
    and not choices.edit_for(history.messages[at]).is_checked
}

pub fn find(history: History, choices: Choices) -> List<Doubt> {
  // Nothing is canceled in silence on the strength of a topic or a number.
  claim every at in 0..history.messages.size {
    if is_unchecked(history, choices, at)
        and naming.named_by(history.messages, history.graph, at)?.clue is some(:topic | :number) {
      result.any(doubt => doubt.at == at and doubt.problems.has(:loose))
    }
  }

  // Nor is a line that may be a breaking change of its own.
  claim every at in 0..history.messages.size {
    if is_unchecked(history, choices, at) and takes_a_footer(history, at) {
      result.any(doubt => doubt.at == at and doubt.problems.has(:footer))
    }
  }

  doubled = doubled_words(history.messages)
  var found = List<Doubt>()
  for at, message in history.messages {
    problems = problems_with(history, doubled, at)
    if problems.is_empty() { continue }
    if not choices.edit_for(message).is_checked { found.push(Doubt { at, problems }) }
  }

  found
}

pub fn mark_checked(edit choices: Choices, revert: Message) {
  choices.set_edit(revert, Edit { ..choices.edit_for(revert), is_checked: true })
}

// The requests that are in her words, and have lost a commit that she hasn't been asked about.
pub fn about_titles(groups: Groups, choices: Choices) -> List<Doubt> {
  // No loss goes unmentioned, until she has said that her title can do without that very commit.
  claim every at, lost in groups.request_folds.losses {
    every gone in lost {
      result.any(doubt => doubt.at == at)
        or (0 <= at < groups.messages.size
          and 0 <= gone < groups.messages.size
          and any hash in choices.edit_for(groups.messages[at]).accepted_losses {
            hashes.are_same(hash, groups.messages[gone].hash)
          })
    }
  }

  var found = List<Doubt>()
  for at, lost in groups.request_folds.losses {
    accepted = choices.edit_for(groups.messages[at]).accepted_losses
    if not lost.all(
      gone => accepted.any(hash => hashes.are_same(hash, groups.messages[gone].hash))
    ) {
      found.push(Doubt { at, problems: [:lost_work] })
    }
  }

  found
}

pub fn accept_losses(edit choices: Choices, groups: Groups, at: Int) {
  merge = groups.messages[at]
  accepted_losses = groups.request_folds.losses[at].map(gone => groups.messages[gone].hash)
  choices.set_edit(merge, Edit { ..choices.edit_for(merge), accepted_losses })
}
