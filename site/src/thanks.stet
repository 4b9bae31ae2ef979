// The people to thank, and what for. That's everyone in the log but the robots, since a chore or a
// change that was reverted took work too.
import unicode

import ./choices { Choices }
import ./entries { Entry }
import ./groups { Groups }
import ./history { History }
import ./messages { Message, Person }
import ./release { Release }

// `messages` has the positions of their commits, oldest first.
pub data Contributor { name: Text, messages: List<Int> }

// `words` says what they're thanked for, if there's anything to name.
pub data Credit { key name: Text, commits: Int, words: Text? }

fn is_robot(person: Person) -> Bool {
  name = person.name.lower_ascii().trim_prefix("@")
  name.ends_with("[bot]")
    or name.ends_with("-bot")
    or name.ends_with(" bot")
    or name is "dependabot" | "renovate" | "github-actions"
}

// One person may sign with two spellings of a name, or with two addresses.
fn aliases(person: Person) -> List<Text> {
  [unicode.name_key(person.name), person.email].filter(alias => not alias.is_empty())
}

// The history only reorders a log for its reverts. So its pieces may still be out of order, and a
// shortlog backward, since git prints that oldest first.
fn oldest_first(messages: [Message], commits: [Int]) -> List<Int> {
  if commits.all(at => messages[at].date is not none) {
    return commits.sorted_by(at => messages[at].date else panic("they all have dates"))
  }

  if commits.all(at => messages[at].is_in_shortlog) {
    return commits.sorted_by(at => messages[at].line)
  }

  commits
}

// In alphabetical order, each by the first name that they used.
pub fn contributors(history: History) -> List<Contributor> {
  var found = List<Contributor>(), known = Map<Text, Int>()
  for at, message in history.messages {
    if history.copy_of[at] is not none { continue }
    var credited = Set<Int>()
    for person in message.people.filter(person => not is_robot(person)) {
      names = aliases(person)
      place = names.filter_map(alias => known.get(alias).map(place => place)).min() else found.size
      if place == found.size { found.push(Contributor { name: person.name, messages: [] }) }
      for alias in names { known[alias] = place }
      credited.add(place)
    }

    for place in credited { found[place].messages.push(at) }
  }

  for edit person in found {
    person.messages = oldest_first(history.messages, person.messages)
  }

  found.sorted_by(person => unicode.nfd(unicode.lower(person.name.trim_prefix("@"))))
}

// The notes go by heading, and then oldest first.
fn place_in_notes(entry: Entry) -> (Int, Int) { (Int(entry.heading), entry.lead) }

// As `distill` promises, each entry has its own lead, and just the messages whose fates name it.
spec fn is_traceable(release: Release) -> Bool {
  (every one in release.entries {
    every other in release.entries { one.lead != other.lead or identical(one, other) }
  })
    and every entry in release.entries {
      every at in 0..release.fates.size {
        entry.members.has(at) == (release.fates[at] == :announced(entry.lead))
      }
    }
}

// The first entry in the notes that has one of these commits.
fn first_entry(release: Release, commits: [Int]) -> read Entry? {
  claim if is_traceable(release) and result is some(first) {
    release.entries.has(first) and commits.any(at => first.members.has(at))
  }

  claim if is_traceable(release) {
    every entry in release.entries {
      if commits.any(at => entry.members.has(at)) {
        result is some(first) and place_in_notes(first) <= place_in_notes(entry)
      }
    }
  }

  var first: read Entry? = none
  for at in commits {
    :announced(lead) = release.fates[at] else continue
    entry = release.led_by(lead) else panic("an announced message has an entry")
    if first is some(other) and place_in_notes(other) <= place_in_notes(entry) { continue }
    first = entry
  }

  first
}

// Nothing but the filter for chores keeps it out of the notes. That filter comes before muting, and
// a fate is a whole group's, so the fate alone can't show this.
fn is_mere_chore(groups: Groups, release: Release, choices: Choices, at: Int) -> Bool {
  release.fates[at] is :omitted(:chore(_))
    and groups.survives(at)
    and groups.left_behind(at) is none
    and choices.edit_for(groups.messages[at]).visibility != :hidden
    and choices.muted_in(groups.messages[at]) is none
    and choices.muted_in(groups.messages[groups.lead_of[at]]) is none
}

fn words_of(person: Contributor, groups: Groups, release: Release, choices: Choices) -> Text? {
  // Nobody is left with just their name while they have a chore that will do.
  claim if result is none {
    every at in person.messages {
      not (is_their_work(person, groups, at) and is_mere_chore(groups, release, choices, at))
    }
  }

  // Folding takes away a merge's own subject, which can be what shows it to be one.
  work = person.messages.filter(at => not groups.before_folding(at).is_any_merge())
  if first_entry(release, work) is some(entry) { return entry.lines[0].text }
  chore = try work.last_where(at => is_mere_chore(groups, release, choices, at))
  groups.messages[chore].sentence()
}

pub fn credits(
  people: [Contributor],
  groups: Groups,
  release: Release,
  choices: Choices,
) -> List<Credit> {
  // Each person has one credit, in the same order, whether or not there's anything to name.
  claim result.size == people.size
  claim every at, person in people {
    result[at].name == person.name
      and result[at].commits == person.messages.size
      and result[at].words == words_of(person, groups, release, choices)
  }

  people.map(person => Credit {
    name: person.name,
    commits: person.messages.size,
    words: words_of(person, groups, release, choices),
  })
}

// It's one of their commits, and isn't a merge.
spec fn is_their_work(person: Contributor, groups: Groups, at: Int) -> Bool {
  person.messages.has(at)
    and 0 <= at < groups.messages.size
    and not groups.before_folding(at).is_any_merge()
}

spec fn has_work_in(person: Contributor, groups: Groups, entry: Entry) -> Bool {
  any at in entry.members { is_their_work(person, groups, at) }
}

// Someone with work in the notes is thanked for the first entry there that has any of it.
pub proof fn names_first_entry(
  person: Contributor,
  groups: Groups,
  notes: Release,
  choices: Choices,
  words: Text?,
) {
  require identical(notes, release.distill(groups, choices))
  require words_of(person, groups, notes, choices) == words
  require any entry in notes.entries { has_work_in(person, groups, entry) }

  claim any first in notes.entries {
    has_work_in(person, groups, first)
      and first.lines.size > 0
      and words == first.lines[0].text
      and every other in notes.entries {
        if has_work_in(person, groups, other) {
          (Int(first.heading), first.lead) <= (Int(other.heading), other.lead)
        }
      }
  }

  prove is_traceable(notes)
}

// Anyone else is only thanked for a surviving chore of their own, that she hasn't hidden or muted.
pub proof fn names_nothing_withheld(
  person: Contributor,
  groups: Groups,
  notes: Release,
  choices: Choices,
  words: Text,
) {
  require identical(notes, release.distill(groups, choices))
  require words_of(person, groups, notes, choices) == words
  require not any entry in notes.entries { has_work_in(person, groups, entry) }

  claim any at in person.messages {
    is_their_work(person, groups, at)
      and words == groups.messages[at].sentence()
      and groups.messages[at].is_routine()
      and groups.survives(at)
      and groups.left_behind(at) is none
      and choices.edit_for(groups.messages[at]).visibility != :hidden
      and choices.muted_in(groups.messages[at]) is none
  }

  prove is_traceable(notes)
}

// Nobody is thanked in the words of a reverted change or of a plain revert.
pub proof fn names_no_reverted_work(
  person: Contributor,
  groups: Groups,
  notes: Release,
  choices: Choices,
  words: Text,
) {
  require identical(notes, release.distill(groups, choices))
  require words_of(person, groups, notes, choices) == words

  claim any at, message in groups.messages {
    groups.history.reverted_by[at] is none
      and groups.survives(at)
      and (words == message.sentence() or words == choices.edit_for(message).wording)
  }

  // The words are an entry's, whose lines are all survivors', or else they're a chore's.
  if any entry in notes.entries { has_work_in(person, groups, entry) } {
    names_first_entry(person, groups, notes, choices, words)
    prove any entry in notes.entries {
      any line in entry.lines { line.text == words and entry.members.has(line.at) }
    }
  } else {
    names_nothing_withheld(person, groups, notes, choices, words)
  }
}
