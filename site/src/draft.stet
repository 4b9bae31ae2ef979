// The page's state. Only the log and the choices are kept, and each stage is worked out from them.
import storage
import extra/undo

import ./by_hand { ByHand }
import ./choices { AnchoredEdit, Choices, Placing }
import ./groups { Groups }
import ./history { History }
import ./kinds { Kind }
import ./messages { Message }
import ./pairing
import ./reading
import ./release
import ./sample
import ./thanks
import ./version

// A step puts back either the edits to entries or a log that was replaced, so undoing an edit
// leaves what she has typed since. For typing, the log's field has the browser's own undo.
pub type Step = edits(List<AnchoredEdit>, List<Placing>) | log(Text)

pub var steps = undo.History<Step>.new()

live saved_log = storage.slot("log", "")
live saved_choices = storage.slot("choices", Choices {}, on.outside_change: @steps.clear())

pub live log: Text = @saved_log.value
pub live choices: Choices = @saved_choices.value

live pasted = reading.read(@log)
pub live pairs = pairing.paired_lines(@pasted, @choices)
live settled = History(pairing.with_pairs(@pasted, @pairs))
live handiwork = ByHand(@settled, @choices)
pub live groups = Groups(@settled, by_hand: @handiwork)
pub live messages: List<Message> = @groups.messages
pub live distilled = release.distill(@groups, @choices)
pub live is_empty = @pasted.is_empty()

live contributors = thanks.contributors(@groups.history)
pub live credits = thanks.credits(@contributors, @groups, @distilled, @choices)
pub live suggestion = version.suggest(@groups, @choices)

// The sample has a version of its own, which isn't saved, so it can't end up in real notes.
pub live is_sample = @log == sample.log or @log == sample.longer_log

pub live last_version: Text = if @is_sample and @choices.version.is_blank() {
  sample.version
} else {
  @choices.version
}

pub live next_version: Text? = version.read(@last_version)?.after(@suggestion.bump)
pub live title: Text = if @next_version is some(next) { "Version {next}" } else { "Release notes" }

pub fn set_log(text: Str) { @saved_log.set(text) }

// Replaces the log, as one step that can be undone.
pub fn replace_log(text: Str) {
  if text == @log { return }
  @steps.record(:log(@log))
  set_log(text)
}

pub fn set_version(text: Str) { @saved_choices.change(it => it.version = text) }

pub fn set_muted(text: Str) { @saved_choices.change(it => it.muted = text) }

pub fn show_chores(kind: Kind, is_shown: Bool) {
  @saved_choices.change(it => it.show_chores(kind, is_shown))
}

fn save_edits(edits: List<AnchoredEdit>, placings: List<Placing>) {
  @saved_choices.change(it => it = Choices { ..it, edits, placings })
}

fn edits_so_far() -> Step { :edits(@choices.edits, @choices.placings) }

// Makes a change to the edits, as one step that can be undone.
pub fn revise(make_change: fn(edit Choices)) {
  var revised = copy @choices
  make_change(edit revised)
  if revised == @choices { return }
  @steps.record(edits_so_far())
  save_edits(revised.edits, revised.placings)
}

// The history swaps a step for what it replaces. So a copy moves first, to show which kind that is.
fn take_step(move: fn(edit undo.History<Step>, edit Step) -> Bool) {
  var trial = copy @steps, step = Step.log("")
  if not move(edit trial, edit step) { return }
  var replaced = if step is :log(_) { Step.log(@log) } else { edits_so_far() }
  _ = move(edit @steps, edit replaced)
  match step {
    :edits(edits, placings) => save_edits(edits, placings)
    :log(text) => set_log(text)
  }
}

pub fn step_back() { take_step((history, step) => history.undo(edit step)) }

pub fn step_forward() { take_step((history, step) => history.redo(edit step)) }

pub fn start_over() {
  @saved_log.set("")
  @saved_choices.change(it => it = Choices { shown_chores: it.shown_chores, muted: it.muted })
  @steps.clear()
}
