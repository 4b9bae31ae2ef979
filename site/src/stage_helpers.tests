// Runs the stages on a log without the page. They're chained here as draft.stet chains them, and in
// no other test.
import ./by_hand { ByHand }
import ./choices { Choices, Edit }
import ./curation
import ./groups { Groups }
import ./history { History }
import ./notes { Format }
import ./pairing
import ./reading
import ./release { Release }
import ./thanks
import ./version { Suggestion }

pub fn history_of(log: Str, choices: Choices = Choices {}) -> History {
  pasted = reading.read(log)
  History(pairing.with_pairs(pasted, pairing.paired_lines(pasted, choices)))
}

pub fn groups_of(log: Str, choices: Choices = Choices {}) -> Groups {
  history = history_of(log, choices)
  Groups(history, by_hand: ByHand(history, choices))
}

pub data Stages { groups: Groups, distilled: Release, suggestion: Suggestion }

pub fn Stages.new(log: Str, choices: Choices = Choices {}) -> Stages {
  groups = groups_of(log, choices)
  Stages {
    distilled: release.distill(groups, choices),
    suggestion: version.suggest(groups, choices),
    groups,
  }
}

// The notes in Markdown, with no title and no thanks.
pub fn Stages.markdown(self) -> Text { notes.write(@distilled, "", [], :markdown) }

// The headings and rows of the notes.
pub fn rows(log: Str, choices: Choices = Choices {}) -> List<Text> {
  Stages(log, choices)
    .markdown()
    .lines()[1..]
    .filter(line => not line.is_empty())
    .map(line => Text(line.trim_prefix("## ")))
}

pub const no_entries: List<Text> = ["There are no changes to announce."]

// The lines under Thanks.
pub fn thanks_rows(
  log: Str,
  choices: Choices = Choices {},
  format: Format = :markdown,
) -> List<Text> {
  Stages { groups, distilled, .. } = Stages(log, choices)
  credits = thanks.credits(thanks.contributors(groups.history), groups, distilled, choices)
  heading = if format == :markdown { "## Thanks\n\n" } else { "Thanks\n------\n\n" }
  (notes.write(distilled, "", credits, format).cut_text(heading).1 else "").lines()
    .map(line => Text(line))
}

// The position of the last message with this subject, or of the folded request with this title.
fn position(groups: Groups, text: Str) -> Int {
  groups.messages.find_last_where(message => message.text == text) else panic("it's in the log")
}

pub fn with_edit(take choices: Choices, line: Str, change: Edit) -> Choices {
  choices.set_edit(reading.read(line)[0], change)
  choices
}

pub fn with_split(take choices: Choices, log: Str, text: Str) -> Choices {
  groups = groups_of(log, choices)
  curation.split(edit choices, groups, position(groups, text))
  choices
}

// `from` and `into` are the subjects of two entries' leads.
pub fn with_fold(take choices: Choices, log: Str, from: Str, into: Str) -> Choices {
  Stages { groups, distilled, .. } = Stages(log, choices)
  entry = distilled.led_by(position(groups, from)) else panic("it leads an entry")
  curation.fold(edit choices, groups, entry, position(groups, into))
  choices
}
