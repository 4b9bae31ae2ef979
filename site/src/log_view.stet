// Where the log is pasted.
import icons { Icon }
import uploads
import widgets/toasts

import ./draft
import ./sample

const hint = "Paste git log here, or one message on each line:\n\nRevert \"feat: add themes\"\nfix: tags lost their color (#12)\nfeat: add themes\nfeat: add tags (#12)"

// The notice's Undo puts back this log, whatever steps she has taken since.
action replace_log(text: Text, notice: Text) {
  restart if running

  replaced = copy draft.log
  draft.replace_log(text)
  if replaced == "" or replaced == text { return }
  if await toasts.show_with_button(notice, "Undo") { draft.replace_log(replaced) }
}

action open_file(file: File) {
  queue if running

  if await Files.read_text(file) is some(text) {
    replace_log(text, "The file replaced your log.")
  } else {
    toasts.show("That file isn't UTF-8 text, so the log is as it was.", kind: :error)
  }
}

fn open_first(files: [File]) {
  if files.first() is some(file) { open_file(file) }
}

fn clear() {
  replace_log("", "Your log was cleared.")
  Window.focus("log")
}

pub view LogCard() {
  <section class="panel" aria-labelledby="log-title">
    <header>
      <h2 id="log-title">"Your log"</h2>
      <uploads.FileButton class="ghost small" multiple={false} on.files={open_first(value)}>
        <Icon name={icons.folder_open}/>
        "Open"
      </uploads.FileButton>
      <button class="ghost small" disabled={draft.log.is_empty()} on.click={clear()}>
        <Icon name={icons.eraser}/>
        "Clear"
      </button>
    </header>
    <uploads.DropZone on.files={open_first(value)}>
      <textarea
        id="log"
        aria-label="Change messages"
        spellcheck="false"
        wrap="off"
        placeholder={hint}
        value={draft.log}
        on.input={draft.set_log(value)}
      ></textarea>
    </uploads.DropZone>
    if draft.log == sample.log {
      <div class="try">
        <p>"This is a sample. Rewrite an entry, and then see your wording outlast a longer log."</p>
        <button class="small" on.click={draft.set_log(sample.longer_log)}>
          <Icon name={icons.clipboard_paste}/>
          "Paste next week's log"
        </button>
      </div>
    } else if draft.is_empty {
      <p class="hint">
        "The fullest log comes from " <code>"git log --parents v1.4.2..HEAD"</code>
      </p>
    } else {
      <p class="hint">"Paste a longer log at any time. Your wording carries over."</p>
    }
  </section>
}
