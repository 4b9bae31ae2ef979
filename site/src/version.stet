// Suggests the size of the version bump, and works out the next version.
import ./choices { Choices, Edit }
import ./entries
import ./groups { Groups }
import ./kinds { Heading }

pub table Bump | label: Str {
  nothing      | "No bump"
  patch        | "Patch"
  minor        | "Minor"
  major        | "Major"
}

// The bump, and how many changes call for it. Only breaking ones are counted within a group.
pub data Suggestion { bump: Bump, count: Int }

table bump_for(heading: Heading) -> Bump {
  :breaking             => :major
  :features or :removed => :minor
  :maintenance          => :nothing
  else                  => :patch
}

// A folded title shows its mark even if a commit speaks for it, and that mustn't count twice.
fn adds_a_break(groups: Groups, change: Edit, at: Int) -> Bool {
  entries.is_breaking(groups.before_folding(at), change)
}

// What a message calls for by itself.
fn own_bump(groups: Groups, change: Edit, at: Int) -> Bump {
  if adds_a_break(groups, change, at) { return :major }
  bump_for(change.heading else groups.messages[at].kind().heading)
}

// A message counts for itself unless it follows up reverted work, or she has moved its entry. That
// move doesn't cover what she has folded in since.
fn counts(groups: Groups, lead_edit: Edit, at: Int) -> Bool {
  groups.left_behind(at) is none
    and (at == groups.lead_of[at]
      or lead_edit.heading is none
      or groups.by_hand.folds.get(at)?.is_moved == false)
}

// A group counts as the largest of its messages that count.
fn group_bump(groups: Groups, edits: [Edit], lead: Int, members: [Int]) -> Bump {
  claim result == :nothing or members.any(at => own_bump(groups, edits[at], at) == result)
  claim every at in members {
    bump = own_bump(groups, edits[at], at)
    if bump == :major or counts(groups, edits[lead], at) { Int(result) >= Int(bump) }
  }

  var largest = Bump.nothing
  for at in members {
    bump = own_bump(groups, edits[at], at)
    if bump != :major and not counts(groups, edits[lead], at) { continue }
    if Int(bump) > Int(largest) { largest = bump }
  }

  largest
}

// A filter changes the notes and not the software, so the changes that it hides still count.
pub fn suggest(groups: Groups, choices: Choices) -> Suggestion {
  // It's major if a breaking change survives, and for no other cause. A folded title's mark is left
  // to the change that speaks for it.
  claim every at in 0..groups.messages.size {
    if groups.survives(at) and choices.counts_as_breaking(groups.before_folding(at)) {
      result.bump == :major
    }
  }

  claim if result.bump == :major {
    any at in 0..groups.messages.size {
      groups.survives(at) and choices.counts_as_breaking(groups.before_folding(at))
    }
  }

  claim if result.bump != :nothing {
    any at in 0..groups.messages.size { groups.history.survives_reverts(at) }
  }

  // Folding never lowers it. Whatever a message is folded with, it's at least what the message's
  // own kind calls for, unless she has moved that or its entry, or it follows up reverted work.
  claim every at, message in groups.messages {
    lead = groups.messages[groups.lead_of[at]]
    if groups.survives(at)
        and groups.left_behind(at) is none
        and choices.edit_for(message).heading is none
        and (choices.edit_for(lead).heading is none
          or groups.by_hand.folds.get(at)?.is_moved == false) {
      Int(result.bump) >= Int(bump_for(message.kind().heading))
    }
  }

  edits = groups.messages.map(message => choices.edit_for(message).in_force(message))
  var found = Suggestion { bump: :nothing, count: 0 }
  for lead, members in groups.members() {
    invariant every at, own in groups.lead_of {
      bump = own_bump(groups, edits[at], at)
      if own < lead and groups.survives(at) and (bump == :major or counts(groups, edits[own], at)) {
        Int(found.bump) >= Int(bump)
      }
    }

    if members.is_empty() or not groups.survives(lead) { continue }
    bump = group_bump(groups, edits, lead, members)
    if groups.stranded.has(lead) and bump == :nothing { continue }
    if Int(bump) > Int(found.bump) { found = Suggestion { bump, count: 0 } }
    breaking = members.count(at => adds_a_break(groups, edits[at], at))
    if bump == found.bump { found.count += max(breaking, 1) }
  }

  found
}

pub data Version { prefix: Text, major: u32, minor: u32, patch: u32, is_prerelease: Bool }

// Reads a version such as "1.4.2", "v1.4" or "2.0.0-rc.1".
pub fn read(typed: Str) -> Version? {
  text = typed.trim().lower_ascii()
  (numbers, prerelease) = text.trim_prefix("v").cut('+').0.cut('-')
  var parts = List<u32>()
  for part in numbers.split('.') { parts.push(try u32.of(try part.to_int())) }
  if parts.size > 3 { return none }
  Version {
    prefix: if text.starts_with("v") { "v" } else { "" },
    major: try parts.first(),
    minor: parts.get(1) else 0,
    patch: parts.get(2) else 0,
    is_prerelease: prerelease is not none,
  }
}

// Before 1.0, a breaking change moves the minor number. A prerelease becomes its own release, if
// that's a large enough step.
pub fn Version.after(self, bump: Bump) -> Text? {
  (major, minor, patch) = (Int(@major), Int(@minor), Int(@patch))
  size = if major == 0 and bump == :major { Bump.minor } else { bump }
  numbers = match size {
    :nothing => return none
    :major if not @is_prerelease or minor > 0 or patch > 0 => "{major + 1}.0.0"
    :minor if not @is_prerelease or patch > 0 => "{major}.{minor + 1}.0"
    :patch if not @is_prerelease => "{major}.{minor}.{patch + 1}"
    else => "{major}.{minor}.{patch}"
  }

  "{@prefix}{numbers}"
}
