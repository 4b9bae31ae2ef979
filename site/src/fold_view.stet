// Asks which entry another is to be folded into.
import ./curation
import ./draft
import ./entries { Entry }
import ./picker { Picker }

fn label(lead: Int) -> Text {
  entry = draft.distilled.led_by(lead) else return ""
  curation.label(entry)
}

pub view FoldPicker(entry: Entry, on.close) {
  var search = ""
  live found = curation.fold_targets(draft.distilled, entry, @search)

  fn pick(lead: Int) {
    on.close()
    draft.revise(it => curation.fold(edit it, draft.groups, entry, lead))
    Window.focus("entry-{lead}")
  }

  <Picker
    class="picker"
    question="Fold it into which entry?"
    search_label="Search the entries"
    no_options="No other entry matches."
    search={edit @search}
    options={@found}
    on.pick={pick(value)}
    on.close={on.close()}
  >
    view row(lead) { {label(lead)} }
    {entry.lines[0].text}
  </Picker>
}
