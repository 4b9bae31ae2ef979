// The people to thank, and what for. That's everyone in the log but the robots, since a chore or a
// change that was reverted took work too.
import unicode

import ./choices { Choices }
import ./entries { Entry }
import ./groups { Groups }
import ./history { History }
import ./messages { Message, Person }
import ./release { Release }

// `messages` has the positions of their commits, oldest first.
pub data Contributor { name: Text, messages: List<Int> }

// `words` says what they're thanked for, if there's anything to name.
pub data Credit { key name: Text, commits: Int, words: Text? }

fn is_robot(person: Person) -> Bool {
  name = person.name.lower_ascii().trim_prefix("@")
  name.ends_with("[bot]")
    or name.ends_with("-bot")
    or name.ends_with(" bot")
    or name is "dependabot" | "renovate" | "github-actions"
}

// One person may sign with two spellings of a name, or with two addresses.
fn aliases(person: Person) -> List<Text> {
  [unicode.name_key(person.name), person.email].filter(alias => not alias.is_empty())
}

// The history only reorders a log for its reverts. So its pieces may still be out of order, and a
// shortlog backward, since git prints that oldest first.
fn oldest_first(messages: [Message], commits: [Int]) -> List<Int> {
  if commits.all(at => messages[at].date is not none) {
    return commits.sorted_by(at => messages[at].date else panic("they all have dates"))
  }

  if commits.all(at => messages[at].is_in_shortlog) {
    return commits.sorted_by(at => messages[at].line)
  }

  commits
}

// In alphabetical order, each by the first name that they used.
pub fn contributors(history: History) -> List<Contributor> {
  var found = List<Contributor>(), known = Map<Text, Int>()
  for at, message in history.messages {
    if history.copy_of[at] is not none { continue }
    var credited = Set<Int>()
    for person in message.people.filter(person => not is_robot(person)) {
      names = aliases(person)
      place = names.filter_map(alias => known.get(alias).map(place => place)).min() else found.size
      if place == found.size { found.push(Contributor { name: person.name, messages: [] }) }
      for alias in names { known[alias] = place }
      credited.add(place)
    }

    for place in credited { found[place].messages.push(at) }
  }

  for edit person in found {
    person.messages = oldest_first(history.messages, person.messages)
  }

  found.sorted_by(person => unicode.nfd(unicode.lower(person.name.trim_prefix("@"))))
}

// The notes go by heading, and then oldest first.
fn place_in_notes(entry: Entry) -> (Int, Int) { (Int(entry.heading), entry.lead) }

// The first entry in the notes that has one of these commits.
fn first_entry(release: Release, commits: [Int]) -> read Entry? {
  var first: read Entry? = none
  for at in commits {
    :announced(lead) = release.fates[at] else continue
    entry = release.led_by(lead) else panic("an announced message has an entry")
    if first is some(other) and place_in_notes(other) <= place_in_notes(entry) { continue }
    first = entry
  }

  first
}

// Nothing but the filter for chores keeps it out of the notes. That filter comes before muting, and
// a fate is a whole group's, so the fate alone can't show this.
fn is_mere_chore(groups: Groups, release: Release, choices: Choices, at: Int) -> Bool {
  release.fates[at] is :omitted(:chore(_))
    and groups.left_behind(at) is none
    and choices.edit_for(groups.messages[at]).visibility != :hidden
    and choices.muted_in(groups.messages[at]) is none
    and choices.muted_in(groups.messages[groups.lead_of[at]]) is none
}

fn words_of(person: Contributor, groups: Groups, release: Release, choices: Choices) -> Text? {
  work = person.messages.filter(at => not groups.history.messages[at].is_any_merge())
  if first_entry(release, work) is some(entry) { return entry.lines[0].text }
  chore = try work.last_where(at => is_mere_chore(groups, release, choices, at))
  groups.messages[chore].sentence()
}

pub fn credits(
  people: [Contributor],
  groups: Groups,
  release: Release,
  choices: Choices,
) -> List<Credit> {
  people.map(person => Credit {
    name: person.name,
    commits: person.messages.size,
    words: words_of(person, groups, release, choices),
  })
}
