// The page's state. Only the log and the choices are kept, and each stage is worked out from them.
import storage

import ./choices { Choices }
import ./groups { Groups }
import ./history { History }
import ./messages
import ./release
import ./sample
import ./thanks
import ./version

live saved_log = storage.slot("log", "")
live saved_choices = storage.slot("choices", Choices {})

pub live log: Text = @saved_log.value
pub live choices: Choices = @saved_choices.value

live pasted = messages.read(@log)
pub live groups = Groups(History(@pasted))
pub live distilled = release.distill(@groups, @choices)
pub live is_empty = @pasted.is_empty()

pub live contributors = thanks.contributors(@groups.history)
pub live suggestion = version.suggest(@groups, @choices)

// The sample has a version of its own, which isn't saved, so it can't end up in real notes.
pub live is_sample = @log == sample.log or @log == sample.longer_log

pub live last_version: Text = if @is_sample and @choices.version.is_blank() {
  sample.version
} else {
  @choices.version
}

pub live next_version: Text? = version.read(@last_version)?.after(@suggestion.bump)
pub live title: Text = if @next_version is some(next) { "Version {next}" } else { "Release notes" }

pub fn set_log(text: Str) { @saved_log.set(text) }

pub fn set_version(text: Str) { @saved_choices.change(it => it.version = text) }
