// A change message, with all that its subject and body say about it. reading.stet finds that out.
import ./kinds { Kind }
import ./requests { Request }
import ./subject { Subject }

pub data Person { name: Text, email: Text = "" }

pub data Message {
  // Where it starts in the pasted text, counting from 1.
  line: Int,
  // This is empty if the log has no hashes.
  hash: Text,
  parents: List<Text>,
  date: Moment?,
  is_in_shortlog: Bool,
  // The subject line, as it was written.
  text: Text,
  subject: Subject,
  // This is the same for subjects that differ only in case, punctuation and references.
  signature: Text,
  // The author, and then any co-authors.
  people: List<Person>,
  issues: List<Text>,
  // A mark in a request's title only sets this once the History has found that the title is needed.
  is_breaking: Bool,
  // It's breaking by a footer, or by a mark that isn't in a subject which it quotes.
  has_own_mark: Bool,
  // What its breaking footers and sections tell users.
  advice: Text,
  // Those of its footers that may really be commits of their own.
  doubtful_footers: List<Text>,
  // The commits that it says it reverts, and those that it says it mends.
  reverted_hashes: List<Text>,
  mended_hashes: List<Text>,
  // The numbers of the GitLab requests that it says it reverts.
  reverted_requests: List<Text>,
  // Its subject isn't a revert's, and its body lists both a revert and other work.
  is_mixed_squash: Bool,
  // Some of the commits or requests that it reverts are in the log, and others aren't.
  reverts_beyond_log: Bool = false,
  request: Request,
  // The lines of the change that the maintainer says it reverts.
  paired_lines: List<Int> = [],
}

// A fixup or a revert quotes another subject, so the kind that's written there isn't its own.
pub fn Message.kind(self) -> Kind {
  if @subject.is_fixup { return :housekeeping }

  // A merge is routine, but to revert one takes away all that it brought in.
  is_routine_work = @subject.kind.is_chore() and @subject.kind != :merges
  if @subject.takes_away() and not is_routine_work { :removal } else { @subject.kind }
}

// A breaking change is never routine, whatever its kind.
pub fn Message.is_routine(self) -> Bool {
  // The claims let a routine message be hidden, so this mustn't take in any news.
  claim if result { not @is_breaking }
  claim if result and not @subject.is_fixup {
    @subject.kind is not (:feature | :removal | :security | :improvement | :fix | :other)
  }

  @kind().is_chore() and not @is_breaking
}

// A merge has no work of its own. The subject alone can't show that, as in "Merge tag clouds".
pub fn Message.is_merge(self) -> Bool { @parents.size > 1 and @kind() == :merges }

// It's a merge even if it reads as the work that it brings in. The subject only decides where the
// log gives no parents.
pub fn Message.is_any_merge(self) -> Bool {
  claim if @parents.size > 1 { result }
  claim if @parents.size == 1 { not result }

  if @parents.is_empty() {
    @kind() == :merges or @request.form is :without_commits(_, _)
  } else {
    @parents.size > 1
  }
}

pub fn Message.is_marked(self) -> Bool { @is_breaking or @request.mark() != :unmarked }

// It gives a hash or a request's number as something that it reverts.
pub fn Message.cites_reverted(self) -> Bool {
  not @reverted_hashes.is_empty() or not @reverted_requests.is_empty()
}

// A squashed feature's body may list reverts from its own branch, which don't make it one.
pub fn Message.says_it_reverts(self) -> Bool {
  @subject.takes_away() or (@kind() == :other and @cites_reverted())
}

// It reverts some of an earlier release along with some of this one, and says that that's breaking.
pub fn Message.breaks_earlier_release(self) -> Bool { @reverts_beyond_log and @has_own_mark }

// The subject that readers are given. A breaking merge reads as its request's title.
pub fn Message.shown(self) -> read Subject {
  if @is_breaking and @request.title() is some(title) { title.subject } else { @subject }
}

pub fn Message.title(self) -> Text {
  shown = @shown()
  if shown.takes_away() { "Reverted: {shown.title}" } else { shown.title }
}

// What the notes say of it, unless it's reworded.
pub fn Message.sentence(self) -> Text {
  if @shown().scope.is_empty() { @title() } else { "{@shown().scope}: {@title()}" }
}

pub fn Message.cited_issues(self) -> List<Text> {
  @shown().issues + @issues.filter(issue => not @shown().issues.has(issue))
}

// A request's merge, as it would read if the request had been squashed. With no title, its kind
// isn't known. Any other message stays as it is, and so does the merge that brings in a revert.
pub fn Message.as_squashed(self) -> Message {
  title = @request.title()?.subject else {
    if not @request.is_untitled() { return self }
    return Message { ..self, subject: Subject { ..@subject, kind: :other } }
  }

  if title.depth > 0 { return self }
  Message {
    ..self,
    subject: title,
    signature: signature_of(title),
    issues: title.issues + @issues.filter(issue => not title.issues.has(issue)),
    is_breaking: @is_marked(),
  }
}

// A request's merge, as the lead of its commits. A title that shows no kind takes theirs. What the
// merge is recognized by stays the same, so her edits find it whether or not it's folded.
pub fn Message.as_folded(self, commits_kind: Kind) -> Message {
  title = @request.title() else return self
  kind = if title.subject.kind == :other { commits_kind } else { title.subject.kind }
  Message {
    ..self,
    text: title.text,
    subject: Subject { ..title.subject, kind },
    request: Request { ..@request, form: :folded(title) },
    is_breaking: @is_marked(),
  }
}

pub fn Message.is_folded(self) -> Bool { @request.form is :folded(_) }

// The merge of a request that's neither folded nor announced as breaking.
pub fn Message.is_bare_merge(self) -> Bool {
  @request.form is :with_commits(_) and not @is_breaking
}

// The merge of a shared branch that has an entry, for being breaking or all that the log shows.
pub fn Message.is_announced_release(self) -> Bool {
  @request.is_from_shared_branch and not @is_routine()
}

// It gives the issue itself, or in its request's title.
pub fn Message.mentions(self, issue: Str) -> Bool {
  @issues.has(issue) or @request.title()?.subject.issues.has(issue) == true
}

// This is false unless the log dates them both.
pub fn Message.is_later_than(self, other: Message) -> Bool {
  @date is some(own) and other.date is some(theirs) and own > theirs
}

pub fn Message.author(self) -> Text { @people.first()?.name else "" }

pub fn signature_of(subject: Subject) -> Text {
  marks = "{subject.depth}{if subject.is_fixup { "!" } else { "" }}"
  "{marks} {subject.label}: {subject.words.join(" ")}"
}
