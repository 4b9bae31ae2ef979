// Suggests the size of the version bump, and works out the next version.
import ./choices { Choices, Edit }
import ./entries
import ./groups { Groups }
import ./kinds { Heading }

pub table Bump | label: Str {
  nothing      | "No bump"
  patch        | "Patch"
  minor        | "Minor"
  major        | "Major"
}

// The bump, and how many changes call for it. Only breaking ones are counted within a group.
pub data Suggestion { bump: Bump, count: Int }

table bump_for(heading: Heading) -> Bump {
  :breaking             => :major
  :features or :removed => :minor
  :maintenance          => :nothing
  else                  => :patch
}

// What a message calls for by itself. A title's mark is left to the change that speaks for it.
fn own_bump(groups: Groups, change: Edit, at: Int) -> Bump {
  if entries.is_breaking(groups.history.messages[at], change) { return :major }
  bump_for(change.heading else groups.messages[at].kind().heading)
}

// She has moved the entry that this message is in, and didn't fold the message in afterward.
pub fn is_moved_along(groups: Groups, lead_edit: Edit, at: Int) -> Bool {
  at != groups.lead_of[at]
    and lead_edit.heading is not none
    and groups.by_hand.folds.get(at)?.is_moved != false
}

// A group counts as the largest of its messages, but for those that she has moved along with it.
fn group_bump(groups: Groups, edits: [Edit], lead: Int, members: [Int]) -> Bump {
  var largest = Bump.nothing
  for at in members {
    bump = own_bump(groups, edits[at], at)
    is_let_off = is_moved_along(groups, edits[lead], at) or groups.left_behind(at) is not none
    if is_let_off and bump != :major { continue }
    if Int(bump) > Int(largest) { largest = bump }
  }

  largest
}

// A filter changes the notes and not the software, so the changes that it hides still count.
pub fn suggest(groups: Groups, choices: Choices) -> Suggestion {
  // It's major if a breaking change survives, and for no other cause.
  claim every at, message in groups.history.messages {
    if groups.history.survives(at) and choices.counts_as_breaking(message) { result.bump == :major }
  }

  claim if result.bump == :major {
    any at, message in groups.history.messages {
      groups.history.survives(at) and choices.counts_as_breaking(message)
    }
  }

  claim if result.bump != :nothing {
    any at in 0..groups.history.messages.size { groups.history.survives(at) }
  }

  history = groups.history
  edits = groups.messages.map(message => choices.edit_for(message).in_force(message))
  var found = Suggestion { bump: :nothing, count: 0 }
  for lead, members in groups.members() {
    invariant every at, message in history.messages {
      if groups.lead_of[at] < lead
          and history.survives(at)
          and choices.counts_as_breaking(message) {
        found.bump == :major
      }
    }

    if members.is_empty() or not groups.survives(lead) { continue }
    bump = group_bump(groups, edits, lead, members)
    if groups.stranded.has(lead) and bump == :nothing { continue }
    if Int(bump) > Int(found.bump) { found = Suggestion { bump, count: 0 } }
    breaking = members.count(at => entries.is_breaking(history.messages[at], edits[at]))
    if bump == found.bump { found.count += max(breaking, 1) }
  }

  found
}

pub data Version { prefix: Text, major: u32, minor: u32, patch: u32, is_prerelease: Bool }

// Reads a version such as "1.4.2", "v1.4" or "2.0.0-rc.1".
pub fn read(typed: Str) -> Version? {
  text = typed.trim().lower_ascii()
  (numbers, prerelease) = text.trim_prefix("v").cut('+').0.cut('-')
  var parts = List<u32>()
  for part in numbers.split('.') { parts.push(try u32.of(try part.to_int())) }
  if parts.size > 3 { return none }
  Version {
    prefix: if text.starts_with("v") { "v" } else { "" },
    major: try parts.first(),
    minor: parts.get(1) else 0,
    patch: parts.get(2) else 0,
    is_prerelease: prerelease is not none,
  }
}

// Before 1.0, a breaking change moves the minor number. A prerelease becomes its own release, if
// that's a large enough step.
pub fn Version.after(self, bump: Bump) -> Text? {
  (major, minor, patch) = (Int(@major), Int(@minor), Int(@patch))
  size = if major == 0 and bump == :major { Bump.minor } else { bump }
  numbers = match size {
    :nothing => return none
    :major if not @is_prerelease or minor > 0 or patch > 0 => "{major + 1}.0.0"
    :minor if not @is_prerelease or patch > 0 => "{major}.{minor + 1}.0"
    :patch if not @is_prerelease => "{major}.{minor}.{patch + 1}"
    else => "{major}.{minor}.{patch}"
  }

  "{@prefix}{numbers}"
}
