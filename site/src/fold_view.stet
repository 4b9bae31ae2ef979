// Asks which entry another is to be folded into.
import widgets/combobox
import widgets/dialog

import ./curation
import ./draft
import ./entries { Entry }

fn label(lead: Int) -> Text {
  entry = draft.distilled.led_by(lead) else return ""
  curation.label(entry)
}

pub view FoldPicker(entry: Entry, on.close) {
  var search = ""
  live found = curation.fold_targets(draft.distilled, entry, @search)

  fn pick(lead: Int) {
    on.close()
    draft.revise(it => curation.fold(edit it, draft.groups, entry, lead))
    Window.focus("entry-{lead}")
  }

  <dialog.Dialog class="picker" aria-label="Fold it into which entry?" on.close={on.close()}>
    <h2>"Fold it into which entry?"</h2>
    <p>{entry.lines[0].text}</p>
    <combobox.Combobox
      aria-label="Search the entries"
      placeholder="Search the entries"
      class="search"
      autofocus
      mode={:always_open}
      no_options="No other entry matches."
      text={@search}
      options={@found}
      on.input={@search = value}
      on.pick={pick(value)}
    >
      view row(lead) { {label(lead)} }
    </combobox.Combobox>
    <footer><button on.click={on.close()}>"Cancel"</button></footer>
  </dialog.Dialog>
}
