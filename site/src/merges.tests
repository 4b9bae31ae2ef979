import ./reading

type Parents = List<u8> where 1 <= it.size <= 4
type Commits = List<Parents> where it.size <= 10

// A slow and plain account of descent. The commit 0 is the last release, which isn't in the log.
fn descends(parents: [List<Int>], from: Int, to: Int) -> Bool {
  from == to or parents[from].any(parent => descends(parents, parent, to))
}

test "a commit brings in what it has and its first parent lacks" (commits: Commits) {
  var parents: List<List<Int>> = [[]], log = ""
  for choices in commits {
    at = parents.size
    parents.push(Set.of(choices.map(choice => Int(choice) % at)).keys())
    log.add("{([at] + parents[at]).map(id => "{1_000_000 + id}").join(" ")} Work\n")
  }

  graph = Graph(reading.read(log))
  all = List.filled_by(commits.size, at => at + 1)
  for merge in all {
    expect graph.brought_in(merge - 1).map(at => at + 1).sorted() == all.filter(
      at => at != merge
        and descends(parents, merge, at)
        and not descends(parents, parents[merge][0], at)
    )
  }
}
