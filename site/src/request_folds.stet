// Decides which pull requests become one entry, and how their merges then read.
import ./follow_ups
import ./history { History }
import ./hosts
import ./kinds { Kind }
import ./messages { Message }

// A request is known by the position of its merge.
pub data Requests {
  // Each request that's folded, with the commits that it stands for.
  folded: Map<Int, List<Int>> = Map(),
  // Those that would be, but have no work left.
  spent: Set<Int> = Set(),
  // For those that only her wording keeps folded, the commits that they've lost.
  losses: Map<Int, List<Int>> = Map(),
}

fn is_request(message: Message) -> Bool {
  message.request_title is not none
    or message.merge_subject is not none
    or hosts.number_in_subject(message.text) is not none
}

// A revert's title or a routine chore's can't speak for the commits.
fn has_title_to_fold(merge: Message) -> Bool {
  merge.request_title?.depth == 0 and not merge.as_squashed().is_routine()
}

// The requests that are folded unless a revert has got in the way, with all that each brought in.
pub fn candidates(history: History) -> Map<Int, List<Int>> {
  (messages, graph) = (history.messages, history.graph)
  var found = Map<Int, List<Int>>()
  for at, merge in messages {
    if not has_title_to_fold(merge) or not history.survives(at) { continue }
    if graph.may_have_brought_more(messages, at) { continue }
    branch = graph.brought_in(at).filter(commit => history.copy_of[commit] is none).sorted()
    has_work = branch.any(commit => not messages[commit].is_merge())
    if has_work and not branch.any(commit => is_request(messages[commit])) { found[at] = branch }
  }

  found
}

// The commits that a revert from outside the branch has canceled.
fn losses(history: History, branch: [Int]) -> List<Int> {
  branch.filter(commit => history.reverted_by[commit] is some(revert) and not branch.has(revert))
}

pub fn Requests.new(
  history: History,
  candidates: Map<Int, List<Int>>,
  stranded: Map<Int, Int>,
  reworded: Set<Int>,
) -> Requests {
  var found = Requests {}
  for merge, branch in candidates {
    left = branch.filter(commit => history.survives(commit) and not stranded.has(commit))
    lost = losses(history, branch)
    if left.all(commit => history.messages[commit].is_merge()) {
      // A mark that's announced stays so, since folding mustn't hide a breaking change.
      if not history.messages[merge].is_breaking { found.spent.add(merge) }
    } else if lost.is_empty() or reworded.has(merge) {
      // A title may name what's gone, but hers is kept, and she's asked about it.
      found.folded[merge] = left
      if not lost.is_empty() { found.losses[merge] = lost }
    }
  }

  found
}

// For each commit of a folded request, that request, or the first of several.
pub fn Requests.owners(self) -> Map<Int, Int> {
  var found = Map<Int, Int>()
  for merge, commits in @folded {
    for commit in commits { _ = found.get_or_insert(commit, merge) }
  }

  found
}

// A breaking chore isn't routine, so it doesn't make a title a chore's.
fn leading_kind(messages: [Message], commits: [Int]) -> Kind {
  work = commits.filter(at => not messages[at].is_merge())
  lead = work.min_by(at => follow_ups.precedence(messages, at)) else panic("it has work left")
  kind = messages[lead].kind()
  if kind.is_chore() and messages[lead].is_breaking { :other } else { kind }
}

// The messages as the notes read them, where a folded request's merge reads as its title.
pub fn Requests.read(self, messages: [Message]) -> List<Message> {
  List.filled_by(messages.size, at => match @folded.get(at) {
    some(commits) => messages[at].as_folded(leading_kind(messages, commits))
    none => messages[at]
  })
}
