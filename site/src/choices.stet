// What the maintainer has decided. None of it refers to a place in the log, so it all carries over
// to a longer one.
import json { Json }
import unicode

import ./hashes
import ./kinds { Heading, Kind }
import ./messages { Message }
import ./reading
import ./records { Record }

// What a message is recognized by in a later paste. `advice` is what its own footers said.
pub data Anchor { hash: Text, signature: Text, issues: List<Text>, advice: Text = "" }

pub fn Anchor.of(message: Message) -> Anchor {
  Anchor {
    hash: message.hash,
    signature: message.signature,
    issues: message.issues,
    advice: message.advice,
  }
}

// A hash outlasts a change of format, and the wording outlasts a rebase. A plain list has neither
// hashes nor bodies, so it may lack some of the issues that a full log gives.
pub fn Anchor.fits(self, message: Message) -> Bool {
  claim if hashes.are_same(@hash, message.hash) { result }
  claim if @signature == message.signature and @issues == message.issues { result }
  claim if result {
    hashes.are_same(@hash, message.hash) or @signature == message.signature
  }

  if hashes.are_same(@hash, message.hash) { return true }
  if @signature != message.signature { return false }
  if @hash.is_empty() == message.hash.is_empty() { return @issues == message.issues }
  @issues.all(issue => message.issues.has(issue)) or message.issues.all(issue => @issues.has(issue))
}

fn are_two_commits(hash: Str, other: Str) -> Bool {
  not hash.is_empty() and not other.is_empty() and not hashes.are_same(hash, other)
}

// It fits, and no hash shows that it's of another commit.
pub fn Anchor.is_of(self, message: Message) -> Bool {
  @fits(message) and not are_two_commits(@hash, message.hash)
}

pub type Visibility = automatic | shown | hidden

// An empty wording or advice leaves the message's own.
pub data Edit {
  wording: Text = "",
  advice: Text = "",
  heading: Heading? = none,
  visibility: Visibility = :automatic,
  // These are her answers about a revert that the log alone couldn't settle.
  reverts: Anchor? = none,
  is_checked: Bool = false,
  // For a request's merge, the hashes of the reverted commits that she says her title can do
  // without.
  accepted_losses: List<Text> = [],
  // She moved it or brought it back as a folded request, and not as a bare merge.
  is_for_title: Bool = false,
}

pub fn Edit.keeps_wording(self) -> Bool { @wording != "" and @visibility != :hidden }

// While a request is unfolded, its merge isn't announced for what she did to the request's entry,
// unless she reworded that or marked it as breaking.
pub fn Edit.in_force(self, message: Message) -> Edit {
  claim result.wording == @wording and (result.visibility == :hidden) == (@visibility == :hidden)
  claim (result.heading == :breaking) == (@heading == :breaking)
  claim result.heading is none or result.heading == @heading

  if not @is_for_title or message.is_folded() or @wording != "" { return self }
  Edit {
    ..self,
    heading: if @heading == :breaking { @heading } else { none },
    visibility: if @visibility == :shown { :automatic } else { @visibility },
  }
}

pub data AnchoredEdit { anchor: Anchor, change: Edit }

// Where she has put a message by hand. It isn't part of an edit, since a commit would then be split
// off along with any other that has its subject.
pub data Placing {
  anchor: Anchor,
  // She has split it off, so nothing that it shares ties it to others.
  is_apart: Bool = false,
  // The lead of the entry that she has folded it into.
  into: Anchor? = none,
  // One of the two entries was a follow-up to reverted work or a bare merge, which she'd asked for.
  is_brought_back: Bool = false,
  // She has moved the entry since, and so has said what this counts as.
  is_moved: Bool = false,
}

pub data Choices {
  // In both lists, the newest is last.
  edits: List<AnchoredEdit> = [],
  placings: List<Placing> = [],
  shown_chores: List<Kind> = [],
  // Words and phrases, with commas between them.
  muted: Text = "",
  // The version that was last released.
  version: Text = "",
}

pub Choices is Json

// A commit with no edit of its own borrows from another with its subject, since it may be that one
// after a rebase. But it may not be, so it's asked about afresh, and keeps a footer that differs.
pub fn Choices.edit_for(self, message: Message) -> Edit {
  if @edits.last_where(saved => saved.anchor.is_of(message)) is some(own) { return own.change }
  twin = @edits.last_where(saved => saved.anchor.fits(message)) else return Edit {}
  keeps_footer = message.advice != "" and message.advice != twin.anchor.advice
  Edit {
    ..twin.change,
    advice: if keeps_footer { "" } else { twin.change.advice },
    reverts: none,
    is_checked: false,
  }
}

// An edit to the message reaches the other, unless that's another commit and has an edit already.
spec fn Choices.reaches(self, message: Message, other: Message) -> Bool {
  Anchor.of(message).is_of(other)
    or (Anchor.of(message).fits(other) and not @edits.any(saved => saved.anchor.is_of(other)))
}

// The claims' word for a change that's breaking, by its own message or by her mark.
pub spec fn Choices.counts_as_breaking(self, message: Message) -> Bool {
  message.is_breaking or @edit_for(message).heading == :breaking
}

pub fn Choices.set_edit(edit self, message: Message, change: Edit) {
  claim @edit_for(message) == change

  // The change goes to whatever is recognized as that message, in any log, and to nothing else.
  claim every other: Message {
    if old @reaches(message, other) and old @edit_for(message) != change {
      given = @edit_for(other)
      (given.wording, given.heading, given.visibility)
          == (change.wording, change.heading, change.visibility)
        and (if Anchor.of(message).is_of(other) { given == change })
    } else {
      @edit_for(other) == old @edit_for(other)
    }
  }

  // It never overwrites her work on another commit, or answers a question about one.
  claim every other: Message {
    if are_two_commits(message.hash, other.hash) {
      (before, after) = (old @edit_for(other), @edit_for(other))
      (after.reverts, after.is_checked) == (before.reverts, before.is_checked)
        and (if (old @edits).any(saved => hashes.are_same(saved.anchor.hash, other.hash)) {
          after == before
        })
    }
  }

  if @edit_for(message) == change { return }
  anchor = Anchor.of(message)
  @edits.retain(saved => saved.anchor != anchor)
  @edits.push(AnchoredEdit { anchor, change })
}

// What was typed, on one line. It's empty if it's blank, or no different from the original.
fn typed_over(original: Str, typed: Str) -> Text {
  wording = unicode.words(typed).join(" ")
  is_invisible = wording.char_list().all(c => c == ' ' or unicode.is_default_ignorable(c))
  if is_invisible or wording == original { "" } else { wording }
}

pub fn Choices.reword(edit self, message: Message, typed: Str) {
  spec wording = typed_over(message.sentence(), typed)

  // Her new wording goes to whatever is recognized as that message, and to nothing else.
  claim @edit_for(message).wording == wording
  claim every other: Message {
    if old @reaches(message, other) and old @edit_for(message).wording != wording {
      @edit_for(other).wording == wording
    } else {
      @edit_for(other) == old @edit_for(other)
    }
  }

  @set_edit(message, Edit { ..@edit_for(message), wording: typed_over(message.sentence(), typed) })
}

pub fn Choices.advise(edit self, message: Message, typed: Str) {
  @set_edit(message, Edit { ..@edit_for(message), advice: typed_over(message.advice, typed) })
}

pub fn Choices.place(edit self, placing: Placing) {
  @placings.retain(other => other.anchor != placing.anchor)
  @placings.push(placing)
}

pub fn Choices.show_chores(edit self, kind: Kind, is_shown: Bool) {
  @shown_chores.retain(other => other != kind)
  if is_shown { @shown_chores.push(kind) }
}

fn spaced_words(text: Str) -> Text {
  words = unicode.split_where(unicode.lower(text), c => not unicode.is_word_char(c))
  " {words.filter(word => not word.is_empty()).join(" ")} "
}

// The first muted phrase that's in the message's subject line. Only whole words match.
pub fn Choices.muted_in(self, message: Message) -> Text? {
  claim if @muted == "" { result is none }
  claim if result is some(phrase) {
    any typed in @muted.split(',') {
      typed.trim() == phrase and spaced_words(message.text).contains(spaced_words(typed))
    }
  }

  for phrase in @muted.split(',') {
    if phrase.is_blank() { continue }
    wanted = spaced_words(phrase)
    if not wanted.is_blank() and spaced_words(message.text).contains(wanted) {
      return phrase.trim()
    }
  }

  none
}

// Two records are of one change if they have one hash, or are the same line of a plain list.
spec fn are_one_change(a: Record, b: Record) -> Bool {
  hashes.are_same(a.hash, b.hash)
    or (a.hash == ""
      and b.hash == ""
      and a.parents.is_empty()
      and b.parents.is_empty()
      and a.subject == b.subject
      and a.body == b.body)
}

// A message of one log is recognized in any other log that has that change.
pub proof fn is_recognized(log: Str, at: Int, longer: Str, again: Int) {
  require 0 <= at < records.read(log).size and 0 <= again < records.read(longer).size
  require are_one_change(records.read(log)[at], records.read(longer)[again])

  claim if reading.read(log) returns first {
    if reading.read(longer) returns second { Anchor.of(first[at]).is_of(second[again]) }
  }
}
