// Decides which pull requests become one entry, and how their merges then read.
import ./by_hand { ByHand }
import ./follow_ups { Exceptions }
import ./history { History }
import ./hosts
import ./kinds { Kind }
import ./messages { Message }

// A request is known by the position of its merge.
pub data Requests {
  // Each request that's folded, with the commits that it stands for.
  folded: Map<Int, List<Int>> = Map(),
  // For each of those commits that she hasn't taken out, its request, or the first of several.
  owners: Map<Int, Int> = Map(),
  // The requests that would be folded, but have no work left.
  spent: Set<Int> = Set(),
  // For those that only her wording keeps folded, the commits that they've lost.
  losses: Map<Int, List<Int>> = Map(),
}

fn is_request(message: Message) -> Bool {
  message.request_title is not none
    or message.merge_subject is not none
    or hosts.number_in_subject(message.text) is not none
}

// A revert's title or a routine chore's can't speak for the commits.
fn has_title_to_fold(merge: Message) -> Bool {
  merge.request_title?.depth == 0 and not merge.as_squashed().is_routine()
}

// The requests that are folded unless a revert has got in the way, with all that each brought in.
pub fn candidates(history: History) -> Map<Int, List<Int>> {
  (messages, graph) = (history.messages, history.graph)
  var found = Map<Int, List<Int>>()
  for at, merge in messages {
    if not has_title_to_fold(merge) or not history.survives(at) { continue }
    if graph.may_have_brought_more(messages, at) { continue }
    branch = graph.brought_in(at).filter(commit => history.copy_of[commit] is none).sorted()
    has_work = branch.any(commit => not messages[commit].is_merge())
    if has_work and not branch.any(commit => is_request(messages[commit])) { found[at] = branch }
  }

  found
}

// Whether `git log --parents` would fold a request that this log can't. A log with no bodies
// doesn't show a request's title, so any of its requests may be one.
pub fn would_fold_with_parents(history: History) -> Bool {
  for at, merge in history.messages {
    if not history.survives(at) { continue }
    if has_title_to_fold(merge) and history.graph.may_have_brought_more(history.messages, at) {
      return true
    }

    is_untitled = merge.request_title is none and hosts.number_in_subject(merge.text) is not none
    if is_untitled and not history.graph.lists_parents { return true }
  }

  false
}

// The commits that a revert from outside the branch has canceled.
fn losses(history: History, branch: [Int]) -> List<Int> {
  branch.filter(commit => history.reverted_by[commit] is some(revert) and not branch.has(revert))
}

fn is_more_than_follow_up(message: Message) -> Bool {
  message.is_breaking or message.kind().is_news()
}

// The change that an entry led by this message stood for, if that's reverted. For a request that
// has lost all its commits, it's the one that would have led them.
fn reverted_change(history: History, candidates: Map<Int, List<Int>>, lead: Int) -> Int? {
  messages = history.messages
  if history.reverted_by[lead] is not none { return lead }
  is_dropped_if_empty = candidates.has(lead) and not messages[lead].is_breaking
  if not is_dropped_if_empty and not history.emptied.has(lead) { return none }
  work = history.graph.brought_in(lead).filter(at => not messages[at].is_merge())
  if work.any(at => history.survives(at)) { return none }
  try work
    .filter(at => history.reverted_by[at] is not none and not history.is_reversal(at))
    .min_by(at => follow_ups.precedence(messages, at))
}

// What she has folded into a reverted change shares that change's first issue. If it has none, its
// wording serves for one. A request's commits leave that to their merge.
fn borrowed_issues(
  history: History,
  candidates: Map<Int, List<Int>>,
  by_hand: ByHand,
  in_requests: Set<Int>,
) -> Map<Int, Text> {
  var found = Map<Int, Text>()
  for at, fold in by_hand.folds {
    if not history.survives(at) or in_requests.has(at) { continue }
    change = reverted_change(history, candidates, fold.into) else continue
    reverted = history.messages[change].as_squashed()
    issue = reverted.issues.first() else reverted.signature
    found[change] = issue
    found[at] = issue
  }

  found
}

// A request that's to be folded follows up reverted work as if it were squashed, but not if that
// would leave out any news, and not for having lost commits of its own.
pub fn exceptions(
  history: History,
  candidates: Map<Int, List<Int>>,
  by_hand: ByHand,
) -> Exceptions {
  var found = Exceptions {}, in_requests = Set<Int>()
  for merge, branch in candidates {
    has_losses = not losses(history, branch).is_empty()
    if has_losses and not by_hand.reworded.has(merge) { continue }
    for commit in branch {
      if not by_hand.has_taken_out(commit, merge) { in_requests.add(commit) }
    }

    if has_losses
        or is_more_than_follow_up(history.messages[merge].as_squashed())
        or branch.any(at => history.survives(at) and is_more_than_follow_up(history.messages[at])) {
      found.spared.add(merge)
    } else {
      found.titled.add(merge)
    }
  }

  found.borrowed = borrowed_issues(history, candidates, by_hand, in_requests)
  found.split = Set.of(by_hand.apart.keys().filter(at => not found.borrowed.has(at)))
  found
}

pub fn Requests.new(
  history: History,
  candidates: Map<Int, List<Int>>,
  stranded: Map<Int, Int>,
  by_hand: ByHand,
) -> Requests {
  var found = Requests {}
  for merge, branch in candidates {
    left = branch.filter(commit => history.survives(commit) and not stranded.has(commit))
    lost = losses(history, branch)
    if left.all(commit => history.messages[commit].is_merge()) {
      // A mark that's announced stays so, since folding mustn't hide a breaking change.
      if not history.messages[merge].is_breaking { found.spent.add(merge) }
    } else if lost.is_empty() or by_hand.reworded.has(merge) {
      // A title may name what's gone, but hers is kept, and she's asked about it.
      found.folded[merge] = left
      for commit in left {
        if not by_hand.has_taken_out(commit, merge) {
          _ = found.owners.get_or_insert(commit, merge)
        }
      }

      if not lost.is_empty() { found.losses[merge] = lost }
    }
  }

  found
}

// The reverted change that a message follows up, by itself or along with its request.
pub fn Requests.left_behind(self, stranded: Map<Int, Int>, at: Int) -> Int? {
  stranded.get(at) else try stranded.get(try @owners.get(at))
}

// A breaking chore isn't routine, so it doesn't make a title a chore's.
fn leading_kind(messages: [Message], commits: [Int]) -> Kind {
  work = commits.filter(at => not messages[at].is_merge())
  lead = work.min_by(at => follow_ups.precedence(messages, at)) else panic("it has work left")
  kind = messages[lead].kind()
  if kind.is_chore() and messages[lead].is_breaking { :other } else { kind }
}

// The messages as the notes read them, where a folded request's merge reads as its title.
pub fn Requests.read(self, messages: [Message]) -> List<Message> {
  List.filled_by(messages.size, at => match @folded.get(at) {
    some(commits) => messages[at].as_folded(leading_kind(messages, commits))
    none => messages[at]
  })
}
