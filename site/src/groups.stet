// The second stage, which folds related changes into groups. A group is known by its lead, the
// change that gives it its title.
import ./by_hand { ByHand, Fold }
import ./follow_ups { Exceptions }
import ./history { History }
import ./messages { Message }
import ./relations { Relations }
import ./request_folds { RequestFolds }

pub type Groups {
  pub readonly history: History,
  pub readonly by_hand: ByHand,
  pub readonly exceptions: Exceptions,
  pub readonly request_folds: RequestFolds,
  // The messages as the notes read them, where a folded request's merge reads as its title. Every
  // later stage uses these, unless it has a reason to ask for one `before_folding`.
  pub readonly messages: List<Message>,
  // Each message's lead, before her folds. One that's alone, or that doesn't survive, is its own.
  pub readonly own_lead_of: List<Int>,
  // Those of her folds that aren't waiting, and each message's lead after them.
  pub readonly folds: Map<Int, Int>,
  pub readonly lead_of: List<Int>,
  // Each follow-up to reverted work, with the change that it followed. It joins no group, though a
  // request keeps its commits.
  pub readonly stranded: Map<Int, Int>,
}
  claim @messages.size == @history.messages.size and @lead_of.size == @messages.size
  claim @request_folds.fit(@history, @stranded)
    and @request_folds.are_read_as(@history.messages, @messages)
  claim are_sound(
    Relations {
      history: @history,
      request_folds: @request_folds,
      messages: @messages,
      borrowed: @exceptions.borrowed,
    },
    @own_lead_of,
  )
  claim every at, change in @stranded {
    follow_ups.is_left_behind(@history, @exceptions.borrowed, @stranded, at, change)
      and (is_alone(@own_lead_of, at) or @request_folds.folded.has(at))
  }
  // A request's commits are in its group, and no news is left out along with it.
  claim every commit, merge in @request_folds.owners {
    @own_lead_of[commit] == @own_lead_of[merge]
      and not (@stranded.has(merge)
        and request_folds.is_more_than_follow_up(@history.messages[commit]))
  }
  claim are_leads(@history, @request_folds, @lead_of)
    and follow_folds(@own_lead_of, @folds, @lead_of)

// Each lead leads itself, and only survivors share a group.
pub spec fn are_leads(history: History, requests: RequestFolds, lead_of: [Int]) -> Bool {
  lead_of.size == history.messages.size and every at in 0..lead_of.size {
    0 <= lead_of[at] < lead_of.size
      and lead_of[lead_of[at]] == lead_of[at]
      and (lead_of[at] == at
        or (requests.survives(history, at) and requests.survives(history, lead_of[at])))
  }
}

// Her folds join whole groups. Each joins the two that she chose, and no other group changes.
spec fn follow_folds(own_lead_of: [Int], folds: Map<Int, Int>, lead_of: [Int]) -> Bool {
  opaque
  size = lead_of.size
  own_lead_of.size == size
    and (every at, into in folds {
      0 <= at < size and 0 <= into < size and lead_of[at] == lead_of[into]
    })
    and every at, own in own_lead_of {
      0 <= own < size
        and lead_of[own] == lead_of[at]
        and (lead_of[at] == own or any folded, _ in folds { lead_of[folded] == lead_of[at] })
    }
}

spec fn are_sound(relations: Relations, lead_of: [Int]) -> Bool {
  are_leads(relations.history, relations.request_folds, lead_of)
    and have_chores_last(relations.messages, lead_of)
    and are_tied(relations, lead_of)
}

// A routine chore leads nothing but other such chores, so hiding it hides no news.
spec fn have_chores_last(messages: [Message], lead_of: [Int]) -> Bool {
  lead_of.size == messages.size and every at, lead in lead_of {
    0 <= lead < lead_of.size and (if messages[lead].is_routine() { messages[at].is_routine() })
  }
}

spec fn is_alone(lead_of: [Int], at: Int) -> Bool {
  every other, lead in lead_of { (lead == at) == (other == at) }
}

// A message that shares a group is related to another message in it.
spec fn are_tied(relations: Relations, lead_of: [Int]) -> Bool {
  opaque
  lead_of.size == relations.messages.size and every at in 0..lead_of.size {
    is_alone(lead_of, at) or any other in 0..lead_of.size {
      other != at and lead_of[other] == lead_of[at] and relations.are_related(at, other)
    }
  }
}

// Of two leads, the one for which this is less leads both groups. A title leads its own commits.
fn standing(relations: Relations, at: Int) -> (Bool, Bool, (Int, Int)) {
  Relations { messages, request_folds: requests, .. } = relations
  (messages[at].is_routine(), requests.owners.has(at), follow_ups.precedence(messages, at))
}

fn join(relations: Relations, edit lead_of: List<Int>, one: Int, other: Int) {
  proved require are_sound(relations, lead_of)
  proved require relations.are_related(one, other)
  proved require relations.request_folds.survives(relations.history, one)
  proved require relations.request_folds.survives(relations.history, other)
  claim are_sound(relations, lead_of)
  claim lead_of[one] == lead_of[other]
  claim every a in 0..lead_of.size {
    every b in 0..lead_of.size {
      if old lead_of[a] == old lead_of[b] { lead_of[a] == lead_of[b] }
    }
  }

  claim every at in 0..lead_of.size {
    if at != one and at != other and is_alone(old lead_of, at) { is_alone(lead_of, at) }
  }

  (a, b) = (lead_of[one], lead_of[other])
  is_a_first = standing(relations, a) < standing(relations, b)
  (kept, dropped) = if is_a_first { (a, b) } else { (b, a) }
  lead_of = lead_of.map(lead => if lead == dropped { kept } else { lead })
}

// Whether there's an entry for this message to be folded with.
fn Groups.can_take_part(self, at: Int, fold: Fold) -> Bool {
  @survives(at) and (fold.is_brought_back or @left_behind(at) is none)
}

// A chore goes where its group does, so it can't take along other work that it has come to join.
fn Groups.is_in_effect(self, at: Int, fold: Fold) -> Bool {
  @can_take_part(at, fold)
    and @can_take_part(fold.into, fold)
    and (fold.is_brought_back or not @messages[fold.into].is_bare_merge())
    and (not @messages[at].is_routine() or @messages[@own_lead_of[at]].is_routine())
}

// Each fold puts a whole group under the other's lead. If a longer log has joined the two anyway,
// it's still the message that she chose which leads.
fn Groups.make_folds(edit self) {
  claim identical(@history, old @history)

  for at, fold in copy @by_hand.folds {
    if not @is_in_effect(at, fold) { continue }
    dropped = @lead_of[at]
    kept = if @lead_of[fold.into] == at { fold.into } else { @lead_of[fold.into] }
    @lead_of = @lead_of.map(lead => if lead == dropped { kept } else { lead })
    @folds[at] = fold.into
  }
}

pub fn Groups.new(take history: History, take by_hand: ByHand = ByHand {}) -> Groups {
  claim identical(result.history, history)

  candidates = request_folds.candidates(history)
  exceptions = request_folds.exceptions(history, candidates, by_hand)
  stranded = follow_ups.stranded(history, exceptions)
  requests = RequestFolds(history, candidates, stranded, by_hand)
  (messages, owners) = (requests.read(history.messages), requests.owners)
  relations = Relations {
    history,
    request_folds: requests,
    messages,
    borrowed: exceptions.borrowed,
  }

  var lead_of = List.filled_by(messages.size, at => at)
  is_free = List.filled_by(
    messages.size,
    at => requests.survives(history, at)
      and requests.left_behind(stranded, at) is none
      and not exceptions.split.has(owners.get(at) else at),
  )
  members = lead_of.filter(at => is_free[at])
  prove every at, _ in stranded { 0 <= at < is_free.size and not is_free[at] }
  for (one, other) in relations.ties(members) {
    invariant are_sound(relations, lead_of)
    invariant every at, _ in stranded { is_alone(lead_of, at) or requests.folded.has(at) }

    prove is_free[one] and not stranded.has(one)
    if is_free[other] { join(relations, edit lead_of, one, other) }
  }

  pairs = requests.ties(by_hand)
  for done, (commit, merge) in pairs {
    invariant are_sound(relations, lead_of)
    invariant every at, _ in stranded { is_alone(lead_of, at) or requests.folded.has(at) }
    invariant every (one, other) in pairs[..done] { lead_of[one] == lead_of[other] }

    join(relations, edit lead_of, commit, merge)
  }

  prove every commit, merge in owners { pairs.has((commit, merge)) }
  prove every commit, merge in owners { lead_of[commit] == lead_of[merge] }
  prove every commit, merge in owners {
    candidates.has(merge)
      and candidates[merge].has(commit)
      and history.survives_reverts(commit)
      and (by_hand.reworded.has(merge) or not request_folds.has_lost(history, candidates[merge]))
  }

  var groups = Groups {
    history,
    by_hand,
    exceptions,
    request_folds: requests,
    messages,
    own_lead_of: lead_of,
    folds: Map(),
    lead_of,
    stranded,
  }

  groups.make_folds()
  groups
}

// The message as the history has it. That only differs for a folded request's merge, which there
// has its own subject, and isn't breaking for its title's mark if a commit speaks for that.
pub fn Groups.before_folding(self, at: Int) -> read Message { @history.messages[at] }

// She has made this message an entry of its own. If that was a request that's now unfolded, there's
// no such entry, and its merge is routine again.
pub fn Groups.is_split(self, at: Int) -> Bool {
  @exceptions.split.has(at) and not @messages[at].is_bare_merge()
}

// It's in its group by a fold of hers, either of itself or of the group that it was in.
pub fn Groups.is_folded_by_hand(self, at: Int) -> Bool {
  lead = @lead_of[at]
  at != lead and (@folds.has(at) or @own_lead_of[at] != @own_lead_of[lead])
}

pub fn Groups.left_behind(self, at: Int) -> Int? { @request_folds.left_behind(@stranded, at) }

// Whether the message is a change that the release will have, after both the reverts and folding.
pub fn Groups.survives(self, at: Int) -> Bool { @request_folds.survives(@history, at) }

// For each position, the messages that it leads, oldest first.
pub fn Groups.members(self) -> List<List<Int>> {
  claim result.size == @lead_of.size
  claim every lead in 0..result.size {
    every at in result[lead] { 0 <= at < result.size and @lead_of[at] == lead }
  }

  claim every at in 0..result.size { result[@lead_of[at]].count(member => member == at) == 1 }

  var found = List.filled(@lead_of.size, List<Int>())
  for at, lead in @lead_of {
    // A list has only messages that have been passed, and that its owner leads.
    invariant found.size == @lead_of.size and every own in 0..found.size {
      every member in found[own] { 0 <= member < at and @lead_of[member] == own }
    }

    // Each of those is there once.
    invariant every done in 0..at { found[@lead_of[done]].count(member => member == done) == 1 }

    found[lead].push(at)
  }

  found
}
