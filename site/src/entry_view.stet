// One entry of the notes.
import ./entries { Entry, Line }
import ./notes
import ./prose

view Prose(text: Str) {
  for index, span in prose.spans(text) key index {
    if span.is_code { <code>{span.text}</code> } else { {span.text} }
  }
}

view LineText(line: Line, tag: Str, references: [Text]) {
  <p class="sentence">
    if not tag.is_empty() { <b>"{tag}: "</b> }
    <Prose text={line.text}/>
    if not references.is_empty() { <small>" {references.join(", ")}"</small> }
  </p>
  if line.is_breaking and not line.advice.is_empty() {
    <p class="advice"><b>"To upgrade: "</b><Prose text={line.advice}/></p>
  }
}

pub view EntryRow(entry: Entry) {
  <li class="entry">
    for index, line in entry.lines {
      <div class="line" class.further={index > 0}>
        <LineText
          line={line}
          tag={notes.tag(entry, line)}
          references={notes.references(entry, line)}
        />
      </div>
    }
  </li>
}
