// The page's state. Only the log and the choices are kept, and each stage is worked out from them.
import storage
import extra/undo

import ./choices { AnchoredEdit, Choices }
import ./doubts
import ./groups { Groups }
import ./history { History }
import ./kinds { Kind }
import ./messages { Message }
import ./release
import ./sample
import ./thanks
import ./version

// Undo covers the edits to entries. The log's field has the browser's own.
pub var steps = undo.History<List<AnchoredEdit>>.new()

live saved_log = storage.slot("log", "")
live saved_choices = storage.slot("choices", Choices {}, on.outside_change: @steps.clear())

pub live log: Text = @saved_log.value
pub live choices: Choices = @saved_choices.value

live pasted = messages.read(@log)
pub live pairs = doubts.paired_lines(@pasted, @choices)
pub live groups = Groups(History(doubts.with_pairs(@pasted, @pairs)))
pub live timeline: List<Message> = @groups.history.messages
pub live distilled = release.distill(@groups, @choices)
pub live is_empty = @pasted.is_empty()

pub live contributors = thanks.contributors(@groups.history)
pub live suggestion = version.suggest(@groups, @choices)

// The sample has a version of its own, which isn't saved, so it can't end up in real notes.
pub live is_sample = @log == sample.log or @log == sample.longer_log

pub live last_version: Text = if @is_sample and @choices.version.is_blank() {
  sample.version
} else {
  @choices.version
}

pub live next_version: Text? = version.read(@last_version)?.after(@suggestion.bump)
pub live title: Text = if @next_version is some(next) { "Version {next}" } else { "Release notes" }

pub fn set_log(text: Str) { @saved_log.set(text) }

pub fn set_version(text: Str) { @saved_choices.change(it => it.version = text) }

pub fn set_muted(text: Str) { @saved_choices.change(it => it.muted = text) }

pub fn show_chores(kind: Kind, is_shown: Bool) {
  @saved_choices.change(it => it.show_chores(kind, is_shown))
}

fn save_edits(edits: List<AnchoredEdit>) { @saved_choices.change(it => it.edits = copy edits) }

// Makes a change to the edits, as one step that can be undone.
pub fn revise(make_change: fn(edit Choices)) {
  var revised = copy @choices
  make_change(edit revised)
  if revised.edits == @choices.edits { return }
  @steps.record(@choices.edits)
  save_edits(revised.edits)
}

pub fn step_back() {
  var edits = copy @choices.edits
  if @steps.undo(edit edits) { save_edits(edits) }
}

pub fn step_forward() {
  var edits = copy @choices.edits
  if @steps.redo(edit edits) { save_edits(edits) }
}

pub fn start_over() {
  @saved_log.set("")
  @saved_choices.change(it => it = Choices { shown_chores: it.shown_chores, muted: it.muted })
  @steps.clear()
}
