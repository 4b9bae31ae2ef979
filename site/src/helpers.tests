import ./choices { Choices, Edit }
import ./groups { Groups }
import ./history { History }
import ./messages

// One commit, as `git log` prints it.
pub fn commit(
  hash: Str,
  message: Str,
  author: Str = "Ada <ada@example.com>",
  day: Int = 7,
) -> Text {
  indented = message.lines().map(line => "    {line}").join("\n")
  "commit {hash}\nAuthor: {author}\nDate:   Thu Jan {day} 10:00:00 2027 +0000\n\n{indented}\n\n"
}

// The lines are given oldest first.
pub fn groups_of(lines: [Str]) -> Groups {
  Groups(History(messages.read(lines.reversed().join("\n"))))
}

pub fn with_edit(take choices: Choices, line: Str, change: Edit) -> Choices {
  choices.set_edit(messages.read(line)[0], change)
  choices
}
