// An entry's menu, and the list of the messages that it stands for.
import icons { Icon }
import widgets/menus
import widgets/toasts

import ./choices { Edit, Visibility }
import ./curation
import ./draft
import ./entries { Entry }
import ./fold_view { FoldPicker }
import ./kinds { Heading }
import ./outcomes

fn hide(entry: Entry) {
  draft.revise(it => curation.hide(edit it, draft.messages, entry))
  toasts.show("Hidden. You can bring it back from the trace.")
}

fn move(entry: Entry, heading: Heading) {
  if heading == entry.heading { return }
  draft.revise(it => curation.move(edit it, draft.groups, entry, heading))
  Window.focus("menu-{entry.lead}")
}

fn split(at: Int) {
  draft.revise(it => curation.split(edit it, draft.groups, at))
  Window.focus("entry-{at}")
}

pub view EntryMenu(entry: Entry) {
  var is_folding = false
  is_locked = entry.members.any(at => draft.messages.get(at)?.is_breaking == true)

  <menus.Menu
    id="menu-{entry.lead}"
    class="ghost icon small"
    aria-label="Options for {entry.lines[0].text}"
  >
    view label() { <Icon name={icons.ellipsis}/> }
    if not is_locked {
      <menus.Submenu>
        view label() { "Move to" }
        for heading in Heading.all key heading {
          <menus.RadioItem checked={heading == entry.heading} on.click={move(entry, heading)}>
            {heading.title}
          </menus.RadioItem>
        }
      </menus.Submenu>
    }
    <menus.MenuItem disabled={draft.distilled.entries.size < 2} on.click={@is_folding = true}>
      "Fold into…"
    </menus.MenuItem>
    <menus.MenuItem
      disabled={not entry.lines.any(line => line.is_reworded)}
      on.click={draft.revise(it => curation.restore_wording(edit it, draft.messages, entry))}
    >
      "Restore the original wording"
    </menus.MenuItem>
    if entry.heading == :breaking {
      <menus.MenuItem disabled>
        <Icon name={icons.lock}/>"A breaking change can't be hidden"
      </menus.MenuItem>
    } else {
      <menus.MenuItem on.click={hide(entry)}>"Hide from the notes"</menus.MenuItem>
    }
  </menus.Menu>
  if @is_folding {
    <FoldPicker entry={entry} on.close={@is_folding = false}/>
  }
}

view Source(entry: Entry, at: Int) {
  message = draft.messages.get(at) else return
  line = entry.lines.first_where(line => line.at == at)
  is_said = entry.lines.any(other => entries.says(draft.messages, other, message, Edit {}))
  is_twin = message.signature == draft.messages[entry.lead].signature
  visibility = if line is none { Visibility.shown } else { Visibility.hidden }
  is_optional = if line is some(own) { not own.is_breaking } else { not is_said }

  <li>
    <code>{outcomes.citation(draft.groups, at)}</code>
    <span class="source">{outcomes.traced_subject(draft.groups, at)}</span>
    <small>{message.author()}</small>
    if at != entry.lead {
      <span class="tools">
        if is_optional and not is_twin {
          <button
            class="link"
            on.click={draft.revise(it => curation.set_visibility(edit it, message, visibility))}
          >
            if line is none { "Give it a line" } else { "Fold it away" }
          </button>
        }
        <button class="link own-entry" aria-description={message.text} on.click={split(at)}>
          "Make it its own entry"
        </button>
      </span>
    }
  </li>
}

pub view Sources(entry: Entry) {
  <ul class="sources">
    for at in entry.members { <Source entry={entry} at={at}/> }
  </ul>
}
