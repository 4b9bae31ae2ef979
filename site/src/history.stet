// The first stage, which cancels changes against their reversals.
import ./breaking_titles
import ./links
import ./merges { Graph }
import ./messages { Message }
import ./timeline

// A message is known by its position in these lists, where the oldest is first.
pub type History {
  pub readonly messages: List<Message>,
  pub readonly graph: Graph,
  // The earlier message that this one is a second copy of.
  pub readonly copy_of: List<Int?>,
  // The messages that this one reverts.
  pub readonly reverts: List<List<Int>>,
  // A revert of this message that hasn't itself been reverted.
  pub readonly reverted_by: List<Int?>,
  // A plain revert of something in the log isn't news, since users never had that change.
  reversals: Set<Int>,
  // For the merge of each pull request that's marked as breaking, the commits that it brought in.
  pub readonly marked_branches: Map<Int, List<Int>>,
  // Those of these merges whose every commit has been reverted, so that their marks are void.
  pub readonly all_reverted: Set<Int> = Set(),
}
  claim @copy_of.size == @messages.size and @reverts.size == @messages.size
  // A change is reverted if, and only if, it has a revert that isn't reverted. Reverts only point
  // backward, so that settles every message, however long the chain.
  claim point_backward(@reverts)
  claim has_standing_reverts(@reverts, @reverted_by, 0) and obeys_reverts(@reverts, @reverted_by, 0)
  claim every at, targets in @reverts { links.follows_names(@messages, @copy_of, at, targets) }
  // Only a true copy is dropped as one, and that never loses a breaking change.
  claim every at in 0..@messages.size {
    if @copy_of[at] is some(first) {
      0 <= first < at
        and links.are_copies(@messages[first], @messages[at])
        and @messages[first].is_marked() == @messages[at].is_marked()
        and (if @messages[at].is_breaking { @messages[first].is_breaking })
    }
  }
  claim every at in @reversals {
    0 <= at < @messages.size and not @reverts[at].is_empty() and not is_news_anyway(@messages[at])
  }
  claim every at, message in @messages {
    if message.subject.takes_away() and not @reverts[at].is_empty() {
      @reversals.has(at) or message.breaks_earlier_release()
    }
  }
  claim every at, message in @messages {
    @marked_branches.has(at) == (message.request.title() is not none and message.is_marked())
  }
  claim every at, branch in @marked_branches {
    0 <= at < @messages.size and every commit in branch { 0 <= commit < @messages.size }
  }
  // A marked request is only dropped here if all that it brought in has been reverted.
  claim every at in @all_reverted {
    @marked_branches.has(at)
      and are_all_reverted(@messages, @reverts, @reverted_by, @reversals, @marked_branches[at])
  }

// A feature, a breaking change or a squash that lists other work may revert something on its way,
// and isn't a plain revert for it. Nor is a revert that breaks what an earlier release had.
pub spec fn is_news_anyway(message: Message) -> Bool {
  message.breaks_earlier_release()
    or (message.subject.depth == 0
      and (message.is_marked() or message.kind() == :feature or message.is_mixed_squash))
}

// Some of these commits are reverted, and the rest are merges or plain reverts of those.
spec fn are_all_reverted(
  messages: [Message],
  reverts: [List<Int>],
  reverted_by: [Int?],
  reversals: Set<Int>,
  branch: [Int],
) -> Bool {
  (every commit in branch {
    0 <= commit < min(messages.size, min(reverts.size, reverted_by.size))
      and (reverted_by[commit] is not none
        or messages[commit].is_merge()
        or (reversals.has(commit) and every target in reverts[commit] { branch.has(target) }))
  }) and any commit in branch { reverted_by[commit] is not none }
}

pub spec fn point_backward(reverts: [List<Int>]) -> Bool {
  every at in 0..reverts.size {
    every target in reverts[at] { 0 <= target < at }
  }
}

// Each message that's marked as reverted has a revert, at `from` or later, that isn't reverted.
spec fn has_standing_reverts(reverts: [List<Int>], reverted_by: [Int?], from: Int) -> Bool {
  reverted_by.size == reverts.size and every at in 0..reverts.size {
    if reverted_by[at] is some(revert) {
      from <= revert < reverts.size and reverts[revert].has(at) and reverted_by[revert] is none
    }
  }
}

// Each revert at `from` or later is itself reverted, or else all that it reverts is.
spec fn obeys_reverts(reverts: [List<Int>], reverted_by: [Int?], from: Int) -> Bool {
  reverted_by.size == reverts.size and every revert in max(from, 0)..reverts.size {
    every at in reverts[revert] {
      reverted_by[revert] is not none or (0 <= at < reverts.size and reverted_by[at] is not none)
    }
  }
}

// The newest message can't have been reverted, so going back from there settles each in turn.
pub fn settle(reverts: [List<Int>]) -> List<Int?> {
  proved require point_backward(reverts)
  claim has_standing_reverts(reverts, result, 0) and obeys_reverts(reverts, result, 0)

  var reverted_by = List<Int?>.filled(reverts.size, none)
  for revert in reverse 0..reverts.size {
    // The rule holds of the reverts that have been passed.
    invariant has_standing_reverts(reverts, reverted_by, revert)

    // Each of them that stands has canceled all that it names.
    invariant obeys_reverts(reverts, reverted_by, revert)

    if reverted_by[revert] is not none { continue }
    for done, target in reverts[revert] {
      invariant reverted_by[revert] is none and has_standing_reverts(reverts, reverted_by, revert)
      invariant every at in reverts[revert][..done] { reverted_by[at] is not none }

      reverted_by[target] = revert
    }
  }

  reverted_by
}

// Whether a message that reverts something is also news. A feature, a breaking change or a squash
// that lists other work is. So is a message that brings a change back and is the first to say that
// it's breaking.
fn is_also_news(messages: [Message], reverts: [List<Int>], reverted_by: [Int?], at: Int) -> Bool {
  message = messages[at]
  if message.breaks_earlier_release() { return true }
  if message.subject.depth == 0 {
    return message.is_marked() or message.kind() == :feature or message.is_mixed_squash
  }

  restored = reverts[at].flat_map(revert => reverts[revert])
  message.is_marked()
    and not message.subject.takes_away()
    and not restored.is_empty()
    and restored.all(change => reverted_by[change] is none and not messages[change].is_marked())
}

fn with_reverts_settled(pasted: [Message]) -> History {
  claim identical(result.messages, timeline.oldest_first(pasted))
  claim if has_parents(result.messages) { result.graph.lists_parents }

  messages = timeline.oldest_first(pasted)
  copy_of = links.copies(messages)
  graph = Graph(messages)
  reverts = links.reverts(messages, graph, copy_of)
  reverted_by = settle(reverts)
  var reversals = Set<Int>()
  for at, targets in reverts {
    if not targets.is_empty() and not is_also_news(messages, reverts, reverted_by, at) {
      reversals.add(at)
    }
  }

  marked_branches = breaking_titles.marked_branches(messages, graph, copy_of)
  History { messages, graph, copy_of, reverts, reverted_by, reversals, marked_branches }
}

// Nothing changes in a message, but that a marked title may make its merge breaking.
pub spec fn is_kept_as(pasted: Message, kept: Message) -> Bool {
  identical(kept, pasted)
    or (pasted.request.mark() != :unmarked
      and identical(kept, Message { ..pasted, is_breaking: true }))
}

// Whether a request's title has to be announced depends on what's left of its commits.
fn History.with_breaking_titles(self) -> History {
  claim result.messages.size == @messages.size
  claim identical(result.marked_branches, @marked_branches)
    and identical(result.all_reverted, @all_reverted)
  claim every at, message in @messages { is_kept_as(message, result.messages[at]) }
  claim every at, _ in @marked_branches { result.is_all_reverted(at) == @is_all_reverted(at) }
  claim every at, _ in result.marked_branches { result.says_breaking_for(at) }

  is_breaking = breaking_titles.breaking(self)
  messages =
    List.filled_by(@messages.size, at => Message { ..@messages[at], is_breaking: is_breaking[at] })
  History { ..self, messages }
}

pub fn History.new(pasted: [Message]) -> History {
  spec ordered = timeline.oldest_first(pasted)

  // The messages are the pasted ones, each of them once.
  claim is_permutation(ordered, pasted) and result.messages.size == pasted.size
  claim every at, message in ordered { is_kept_as(message, result.messages[at]) }
  claim is_permutation(result.messages.map(it => it.line), pasted.map(it => it.line))

  // A message that was pasted as breaking is still breaking.
  claim every message in pasted {
    if message.is_breaking {
      any kept in result.messages { identical(kept, message) }
    }
  }

  claim every at, targets in result.reverts {
    links.takes_no_more(ordered, result.graph, result.copy_of, at, targets)
  }

  // If the log has --parents, a marked request is dropped whenever all its work is reverted.
  claim if has_parents(ordered) {
    every at, _ in result.marked_branches {
      if result.is_all_reverted(at) { result.all_reverted.has(at) }
    }
  }

  claim every at, _ in result.marked_branches { result.says_breaking_for(at) }

  settled = with_reverts_settled(pasted)
  all_reverted = breaking_titles.all_reverted(settled)

  // This is settled before the titles are, and they don't change it.
  prove if has_parents(ordered) {
    every at, _ in settled.marked_branches {
      if settled.is_all_reverted(at) { all_reverted.has(at) }
    }
  }

  history = History { ..settled, all_reverted }.with_breaking_titles()

  prove history.messages.map(it => it.line) == ordered.map(it => it.line)
  proof permutation_map(ordered, pasted, it => it.line)

  history
}

// Git only gives the parents of a commit that isn't a merge if it's asked to.
spec fn has_parents(messages: [Message]) -> Bool {
  messages.all(it => it.parents.size > 0) and messages.any(it => it.parents.size == 1)
}

pub spec fn History.is_all_reverted(self, at: Int) -> Bool {
  are_all_reverted(@messages, @reverts, @reverted_by, @reversals, @marked_branches[at])
}

// This marked request brings in a plain revert of something in the log. Either that's all that it
// does, or its title has no mark but one in quotes, and the revert has a mark too.
pub spec fn History.has_no_news_of_its_own(self, at: Int) -> Bool {
  ((any commit in @marked_branches[at] { @is_reversal(commit) })
      and every commit in @marked_branches[at] {
        not @survives_reverts(commit) or @messages[commit].is_merge()
      })
    or (@messages[at].request.mark() == :quoted and any commit in @marked_branches[at] {
      @is_reversal(commit) and @messages[commit].is_marked()
    })
}

// The change is one of this marked request's commits, or one of those undoes a revert of it.
pub spec fn History.brings(self, at: Int, change: Int) -> Bool {
  any commit in @marked_branches[at] {
    commit == change or any revert in @reverts[commit] { @reverts[revert].has(change) }
  }
}

// If this marked request survives, then it's breaking, or it brings a surviving change that is.
pub spec fn History.says_breaking_for(self, at: Int) -> Bool {
  if @survives_reverts(at) and not @has_no_news_of_its_own(at) {
    any change in 0..@messages.size {
      @messages[change].is_breaking
        and @survives_reverts(change)
        and (change == at or @brings(at, change))
    }
  }
}

pub fn History.is_reversal(self, at: Int) -> Bool { @reversals.has(at) }

// It's not a repeat, a reverted change, a plain revert or a marked request that's all reverted.
// Folding may yet drop a request, so the later stages ask `Groups.survives`.
pub fn History.survives_reverts(self, at: Int) -> Bool {
  // The claims about survivors would mean little if this could turn one away.
  spec stands = @copy_of[at] is none and @reverted_by[at] is none and not @all_reverted.has(at)
  claim if stands and @reverts[at].is_empty() { result }
  claim if stands and is_news_anyway(@messages[at]) { result }

  // Nor may it let through a reverted change, or a revert that quotes one along with its mark.
  claim if result {
    stands
      and (@reverts[at].is_empty()
        or not @messages[at].subject.takes_away()
        or @messages[at].breaks_earlier_release())
  }

  @copy_of[at] is none
    and @reverted_by[at] is none
    and not @all_reverted.has(at)
    and not @is_reversal(at)
}

// What a standing revert has canceled, oldest first.
pub fn History.canceled_by(self, revert: Int) -> List<Int> {
  claim every at in @reverts[revert] { @copy_of[at] is not none or result.has(at) }

  var found = List<Int>()
  for at in @reverts[revert].sorted() {
    if @copy_of[at] is none and found.last() != at { found.push(at) }
  }

  found
}
