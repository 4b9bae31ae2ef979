// The people to thank. That's everyone in the log but the robots, since a chore or a change that
// was reverted took work too.
import unicode

import ./history { History }
import ./messages { Person }

pub data Contributor { key name: Text, messages: Int }

fn is_robot(person: Person) -> Bool {
  name = person.name.lower_ascii().trim_prefix("@")
  name.ends_with("[bot]")
    or name.ends_with("-bot")
    or name.ends_with(" bot")
    or name is "dependabot" | "renovate" | "github-actions"
}

// One person may sign with two spellings of a name, or with two addresses.
fn aliases(person: Person) -> List<Text> {
  [unicode.name_key(person.name), person.email].filter(alias => not alias.is_empty())
}

// In alphabetical order, each by the first name that they used.
pub fn contributors(history: History) -> List<Contributor> {
  var found = List<Contributor>(), known = Map<Text, Int>()
  for at, message in history.messages {
    if history.copy_of[at] is not none { continue }
    var credited = Set<Int>()
    for person in message.people.filter(person => not is_robot(person)) {
      names = aliases(person)
      place = names.filter_map(alias => known.get(alias).map(place => place)).min() else found.size
      if place == found.size { found.push(Contributor { name: person.name, messages: 0 }) }
      for alias in names { known[alias] = place }
      credited.add(place)
    }

    for place in credited { found[place].messages += 1 }
  }

  found.sorted_by(person => unicode.nfd(unicode.lower(person.name.trim_prefix("@"))))
}

// This is empty if there's nobody to thank.
pub fn sentence(people: [Contributor]) -> Text {
  names = people.map(person => person.name)
  last = names.last() else return ""
  others = names[..names.size - 1].join(", ")
  if others.is_empty() { "Thanks to {last}." } else { "Thanks to {others} and {last}." }
}
