// Reconciles the copies of a commit that was pasted more than once.
import ./hashes
import ./records { Record }

// Two pastes may give one commit in two formats. Each copy is read from the fullest, so that a
// footer or a parent isn't missed.
pub fn with_fullest_copies(all: [Record]) -> List<Record> {
  claim result.size == all.size
  claim every at, record in all {
    result[at].line == record.line
      and result[at].hash == record.hash
      and (if record.hash == "" { result[at] == record })
  }

  var fullest = Map<Text, Record>()
  for record in all {
    if record.hash.size < 7 { continue }
    edit best = fullest.get_or_insert(record.hash.first_bytes(7), record)
    parents = copy (if record.parents.size > best.parents.size { record } else { best }).parents
    if record.body.size > best.body.size { best = record }
    best.parents = parents
  }

  all.map(record => match fullest.get(record.hash.first_bytes(7)) {
    some(best) if hashes.are_same(best.hash, record.hash) => Record {
      ..best,
      line: record.line,
      hash: record.hash,
    }
    else => record
  })
}
