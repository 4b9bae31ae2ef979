// Decides which pull requests become one entry, and how their merges then read.
import ./by_hand { ByHand }
import ./choices { Anchor }
import ./follow_ups { Exceptions }
import ./history { History }
import ./kinds { Kind }
import ./messages { Message }

// A request is known by the position of its merge.
pub data RequestFolds {
  // Each request that's folded, with the commits that it stands for.
  folded: Map<Int, List<Int>> = Map(),
  // For each of those commits that she hasn't taken out, its request, or the first of several.
  owners: Map<Int, Int> = Map(),
  // The requests that would be folded, but have only reverted work, plain reverts and follow-ups to
  // reverted work. Those that are marked and all reverted never get this far.
  nothing_to_fold: Set<Int> = Set(),
  // For those that only her wording keeps folded, the commits that they've lost.
  losses: Map<Int, List<Int>> = Map(),
}

// Only survivors are folded, and never a shared branch. A request is never dropped for having
// nothing to fold if it's announced as breaking.
pub spec fn RequestFolds.fit(self, history: History, stranded: Map<Int, Int>) -> Bool {
  (every merge, commits in @folded {
    survives_reverts(history, merge)
      and history.messages[merge].request.title() is not none
      and not history.messages[merge].request.is_from_shared_branch
      and not @nothing_to_fold.has(merge)
      and every commit in commits {
        survives_reverts(history, commit)
          and not stranded.has(commit)
          and not @nothing_to_fold.has(commit)
      }
  })
    and (every commit, merge in @owners { @folded.has(merge) and @folded[merge].has(commit) })
    and every merge in @nothing_to_fold {
      survives_reverts(history, merge) and not history.messages[merge].is_breaking
    }
}

spec fn survives_reverts(history: History, at: Int) -> Bool {
  0 <= at < history.messages.size and history.survives_reverts(at)
}

// Each is a surviving request that brought in no other, and isn't from a shared branch.
pub spec fn are_candidates(history: History, candidates: Map<Int, List<Int>>) -> Bool {
  every merge, branch in candidates {
    survives_reverts(history, merge)
      and history.messages[merge].request.title() is not none
      and not history.messages[merge].request.is_from_shared_branch
      and every commit in branch {
        0 <= commit < history.messages.size and history.messages[commit].request.title() is none
      }
  }
}

spec fn is_work(history: History, stranded: Map<Int, Int>, at: Int) -> Bool {
  survives_reverts(history, at) and not stranded.has(at) and not history.messages[at].is_merge()
}

spec fn is_lost(history: History, branch: [Int], at: Int) -> Bool {
  history.reverted_by.get(at) is some(some(revert)) and not branch.has(revert)
}

pub spec fn has_lost(history: History, branch: [Int]) -> Bool {
  branch.any(at => is_lost(history, branch, at))
}

// A revert's title or a routine chore's can't speak for the commits.
fn has_title_to_fold(merge: Message) -> Bool {
  merge.request.title()?.subject.depth == 0 and not merge.as_squashed().is_routine()
}

// The requests that are folded unless a revert has got in the way, with all that each brought in.
pub fn candidates(history: History) -> Map<Int, List<Int>> {
  claim are_candidates(history, result)

  (messages, graph) = (history.messages, history.graph)
  var found = Map<Int, List<Int>>()
  for at, merge in messages {
    if merge.request.is_from_shared_branch { continue }
    if not has_title_to_fold(merge) or not history.survives_reverts(at) { continue }
    if graph.may_have_brought_more(messages, at) { continue }
    branch = graph.brought_in(at).filter(commit => history.copy_of[commit] is none).sorted()
    has_work = branch.any(commit => not messages[commit].is_merge())
    if has_work and branch.all(commit => messages[commit].request.form is :other) {
      found[at] = branch
    }
  }

  found
}

// Whether `git log --parents` would fold a request that this log can't. A log with no bodies
// doesn't show a request's title, so any of its requests may be one.
pub fn would_fold_with_parents(history: History) -> Bool {
  for at, merge in history.messages {
    if merge.request.is_from_shared_branch or not history.survives_reverts(at) { continue }
    if has_title_to_fold(merge) and history.graph.may_have_brought_more(history.messages, at) {
      return true
    }

    if merge.request.is_untitled() and not history.graph.lists_parents { return true }
  }

  false
}

// The commits that a revert from outside the branch has canceled.
fn losses(history: History, branch: [Int]) -> List<Int> {
  branch.filter(commit => history.reverted_by[commit] is some(revert) and not branch.has(revert))
}

pub fn is_more_than_follow_up(message: Message) -> Bool {
  message.is_breaking or message.kind().is_news()
}

// The change that an entry led by this message stood for, if that's reverted. For a request that
// has lost all its commits, it's the one that would have led them.
fn reverted_change(history: History, candidates: Map<Int, List<Int>>, lead: Int) -> Int? {
  messages = history.messages
  if history.reverted_by[lead] is not none { return lead }
  is_dropped_if_empty = candidates.has(lead) and not messages[lead].is_breaking
  if not is_dropped_if_empty and not history.all_reverted.has(lead) { return none }
  work = history.graph.brought_in(lead).filter(at => not messages[at].is_merge())
  if work.any(at => history.survives_reverts(at)) { return none }
  try work
    .filter(at => history.reverted_by[at] is not none and not history.is_reversal(at))
    .min_by(at => follow_ups.precedence(messages, at))
}

// What she has folded into a reverted change shares that change's first issue. If it has none, its
// wording serves for one. A request's commits leave that to their merge.
fn borrowed_issues(
  history: History,
  candidates: Map<Int, List<Int>>,
  by_hand: ByHand,
  in_requests: Set<Int>,
) -> Map<Int, Text> {
  var found = Map<Int, Text>()
  for at, fold in by_hand.folds {
    if not history.survives_reverts(at) or in_requests.has(at) { continue }
    change = reverted_change(history, candidates, fold.into) else continue
    reverted = history.messages[change].as_squashed()
    issue = reverted.issues.first() else reverted.signature
    found[change] = issue
    found[at] = issue
  }

  found
}

// A request that's to be folded follows up reverted work as if it were squashed, but not if that
// would leave out any news, and not for having lost commits of its own.
pub fn exceptions(
  history: History,
  candidates: Map<Int, List<Int>>,
  by_hand: ByHand,
) -> Exceptions {
  proved require are_candidates(history, candidates)
  claim every merge, branch in candidates {
    if by_hand.reworded.has(merge) or not has_lost(history, branch) {
      result.spared.has(merge) or every at in branch {
        not (history.survives_reverts(at) and is_more_than_follow_up(history.messages[at]))
      }
    }
  }

  var found = Exceptions {}, in_requests = Set<Int>()
  for merge, branch in candidates {
    has_losses = not losses(history, branch).is_empty()
    if has_losses and not by_hand.reworded.has(merge) { continue }
    for commit in branch {
      if not by_hand.has_taken_out(commit, merge) { in_requests.add(commit) }
    }

    if has_losses
        or is_more_than_follow_up(history.messages[merge].as_squashed())
        or branch.any(
          at => history.survives_reverts(at) and is_more_than_follow_up(history.messages[at])
        ) {
      found.spared.add(merge)
    } else {
      found.titled.add(merge)
    }
  }

  found.borrowed = borrowed_issues(history, candidates, by_hand, in_requests)
  found.split = Set.of(by_hand.apart.keys().filter(at => not found.borrowed.has(at)))
  found
}

// What becomes of a candidate. It's folded with the commits that it has left, and has lost others.
type Verdict = folded(left: List<Int>, lost: List<Int>) | nothing_to_fold | unfolded

spec fn has_work(history: History, stranded: Map<Int, Int>, branch: [Int]) -> Bool {
  branch.any(at => is_work(history, stranded, at))
}

fn judge(
  history: History,
  stranded: Map<Int, Int>,
  merge: Message,
  branch: [Int],
  is_reworded: Bool,
) -> Verdict {
  claim (result is :nothing_to_fold)
    == (not has_work(history, stranded, branch) and not merge.is_breaking)
  claim (result is :folded(_, _))
    == (has_work(history, stranded, branch) and (is_reworded or not has_lost(history, branch)))
  claim if result is :folded(left, lost) {
    (every at in left {
      branch.has(at) and survives_reverts(history, at) and not stranded.has(at)
    })
      and every at in branch {
        (if is_work(history, stranded, at) { left.has(at) })
          and (if is_lost(history, branch, at) { lost.has(at) })
      }
  }

  left = branch.filter(commit => history.survives_reverts(commit) and not stranded.has(commit))
  if left.all(commit => history.messages[commit].is_merge()) {
    // A mark that's announced stays so, since folding mustn't hide a breaking change.
    return if merge.is_breaking { :unfolded } else { :nothing_to_fold }
  }

  // A title may name what's gone, but hers is kept, and she's asked about it.
  lost = losses(history, branch)
  if lost.is_empty() or is_reworded { :folded(left, lost) } else { :unfolded }
}

fn owners_of(folded: Map<Int, List<Int>>, by_hand: ByHand) -> Map<Int, Int> {
  claim every commit, merge in result { folded.has(merge) and folded[merge].has(commit) }
  claim every merge, commits in folded {
    every commit in commits { result.has(commit) or by_hand.has_taken_out(commit, merge) }
  }

  var found = Map<Int, Int>()
  for merge, commits in folded {
    for commit in commits {
      if not found.has(commit) and not by_hand.has_taken_out(commit, merge) {
        found[commit] = merge
      }
    }
  }

  found
}

// A request is dropped just if it has no work left, unless it's announced as breaking. It's folded
// just if it has some, and has lost no commit or has her wording. Then it has all of its work, and
// all that it has lost is listed.
spec fn RequestFolds.has_judged(
  self,
  history: History,
  stranded: Map<Int, Int>,
  merge: Int,
  branch: [Int],
  is_reworded: Bool,
) -> Bool {
  has_work_left = has_work(history, stranded, branch)
  @nothing_to_fold.has(merge)
      == (not has_work_left and history.messages.get(merge)?.is_breaking == false)
    and @folded.has(merge) == (has_work_left and (is_reworded or not has_lost(history, branch)))
    and if @folded.has(merge) {
      (every at in @folded[merge] {
        branch.has(at) and survives_reverts(history, at) and not stranded.has(at)
      })
        and every at in branch {
          (if is_work(history, stranded, at) { @folded[merge].has(at) })
            and (if is_lost(history, branch, at) { @losses.has(merge) and @losses[merge].has(at) })
        }
    }
}

pub fn RequestFolds.new(
  history: History,
  candidates: Map<Int, List<Int>>,
  stranded: Map<Int, Int>,
  by_hand: ByHand,
) -> RequestFolds {
  proved require are_candidates(history, candidates)
  claim result.fit(history, stranded)
  claim every merge, _ in result.folded { candidates.has(merge) }
  claim every merge in result.nothing_to_fold { candidates.has(merge) }
  claim every merge, branch in candidates {
    result.has_judged(history, stranded, merge, branch, by_hand.reworded.has(merge))
  }

  claim every merge, commits in result.folded {
    every commit in commits {
      result.owners.has(commit) or by_hand.has_taken_out(commit, merge)
    }
  }

  var found = RequestFolds {}
  for merge, branch in candidates {
    invariant every done, _ in found.folded { candidates.has(done) and not _rest.has(done) }
    invariant every done in found.nothing_to_fold { candidates.has(done) and not _rest.has(done) }
    invariant every done, commits in candidates {
      _rest.has(done)
        or found.has_judged(history, stranded, done, commits, by_hand.reworded.has(done))
    }

    match judge(history, stranded, history.messages[merge], branch, by_hand.reworded.has(merge)) {
      :folded(left, lost) => {
        found.folded[merge] = left
        if not lost.is_empty() { found.losses[merge] = lost }
      }
      :nothing_to_fold => found.nothing_to_fold.add(merge)
      :unfolded => {}
    }
  }

  RequestFolds { ..found, owners: owners_of(found.folded, by_hand) }
}

// Each commit with its request. Two requests that merge the same commit both have it, and so share
// a group, unless she has parted them.
pub fn RequestFolds.ties(self, by_hand: ByHand) -> List<(Int, Int)> {
  claim every (commit, merge) in result { @folded.has(merge) and @folded[merge].has(commit) }
  claim every merge, commits in @folded {
    every commit in commits {
      if @owners.get(commit) == merge { result.has((commit, merge)) }
    }
  }

  var found = List<(Int, Int)>()
  for merge, commits in @folded {
    for commit in commits {
      owner = @owners.get(commit) else continue
      is_parted = by_hand.apart.has(owner) or by_hand.apart.has(merge)
      if owner == merge or not is_parted { found.push((commit, merge)) }
    }
  }

  found
}

// The message is a change that the release will have. The reverts have left it, and it isn't a
// request with nothing to fold.
pub fn RequestFolds.survives(self, history: History, at: Int) -> Bool {
  history.survives_reverts(at) and not @nothing_to_fold.has(at)
}

// The reverted change that a message follows up, by itself or along with its request.
pub fn RequestFolds.left_behind(self, stranded: Map<Int, Int>, at: Int) -> Int? {
  stranded.get(at) else try stranded.get(try @owners.get(at))
}

// A breaking chore isn't routine, so it doesn't make a title a chore's.
fn leading_kind(messages: [Message], commits: [Int]) -> Kind {
  work = commits.filter(at => not messages[at].is_merge())
  lead = work.min_by(at => follow_ups.precedence(messages, at)) else panic("it has work left")
  kind = messages[lead].kind()
  if kind.is_chore() and messages[lead].is_breaking { :other } else { kind }
}

// Only a folded request's merge reads differently, and it's breaking just if it's marked. Her
// edits find it as before.
pub spec fn RequestFolds.are_read_as(self, pasted: [Message], shown: [Message]) -> Bool {
  shown.size == pasted.size and every at, message in pasted {
    if @folded.has(at) {
      shown[at].is_breaking == message.is_marked()
        and Anchor.of(shown[at]) == Anchor.of(message)
        and shown[at].mended_hashes == message.mended_hashes
    } else {
      identical(shown[at], message)
    }
  }
}

// The messages as the notes read them, where a folded request's merge reads as its title.
pub fn RequestFolds.read(self, messages: [Message]) -> List<Message> {
  proved require every merge, _ in @folded { messages.get(merge)?.request.title() is not none }
  claim @are_read_as(messages, result)

  List.filled_by(messages.size, at => match @folded.get(at) {
    some(commits) => messages[at].as_folded(leading_kind(messages, commits))
    none => messages[at]
  })
}
