// One commit, as `git log` prints it.
pub fn commit(
  hash: Str,
  message: Str,
  author: Str = "Ada <ada@example.com>",
  day: Int = 7,
) -> Text {
  indented = message.lines().map(line => "    {line}").join("\n")
  "commit {hash}\nAuthor: {author}\nDate:   Thu Jan {day} 10:00:00 2027 +0000\n\n{indented}\n\n"
}
