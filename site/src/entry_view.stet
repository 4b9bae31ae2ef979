// One entry of the notes.
import icons { Icon }

import ./draft
import ./entries { Entry, Line }
import ./entry_tools { EntryMenu, Sources }
import ./notes
import ./prose
import ./rewritable { Rewritable }

pub view Prose(text: Str) {
  for index, span in prose.spans(text) key index {
    if span.is_code { <code>{span.text}</code> } else { {span.text} }
  }
}

view Sentence(entry: Entry, line: Line) {
  (tag, words) = notes.tag_and_words(entry, line)
  references = notes.references(entry, line)

  <span class="sentence">
    if not tag.is_empty() { <b>"{tag}: "</b> }
    <Prose text={words}/>
    if not references.is_empty() { <small>" {references.join(", ")}"</small> }
  </span>
  if line.is_reworded {
    <span class="pen" role="img" aria-label="In your words"><Icon name={icons.pen_line}/></span>
  }
}

view LineRow(entry: Entry, line: Line) {
  message = draft.messages.get(line.at) else return
  adviser = draft.messages.get(line.advice_at) else return

  <div key={message.signature} class="line" class.further={line.at != entry.lead}>
    <Rewritable
      text={line.text}
      label="Wording"
      on.save={draft.revise(it => it.reword(message, value))}
    >
      <Sentence entry={entry} line={line}/>
    </Rewritable>
    if line.is_breaking {
      <div class="upgrade">
        <Rewritable
          text={line.advice}
          label="How to upgrade"
          on.save={draft.revise(it => it.advise(adviser, value))}
        >
          if line.advice.is_empty() {
            <i>"Say how to upgrade…"</i>
          } else {
            <span class="advice"><b>"To upgrade: "</b><Prose text={line.advice}/></span>
          }
        </Rewritable>
      </div>
    }
  </div>
}

pub view EntryRow(entry: Entry) {
  var shows_sources = false

  <li class="entry" id="entry-{entry.lead}" tabindex="-1">
    <div>
      for line in entry.lines { <LineRow entry={entry} line={line}/> }
    </div>
    <button
      class="ghost small count"
      class.several={entry.members.size > 1}
      aria-label="{entry.members.size.with_noun("message", "messages")} behind {entry.lines[0].text}"
      aria-expanded={@shows_sources}
      data-tip="The messages behind this entry"
      on.click={@shows_sources = not @shows_sources}
    >
      <Icon name={icons.git_commit_horizontal}/>
      {entry.members.size}
    </button>
    <EntryMenu entry={entry}/>
    if @shows_sources { <Sources entry={entry}/> }
  </li>
}
