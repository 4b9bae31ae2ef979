// The notes as text, to copy or download.
import browser
import icons { Icon }
import extra/code_view
import widgets/toasts

import ./draft
import ./notes { Format }

var format = Format.markdown

live text = notes.write(draft.distilled, draft.title, draft.credits, @format)

action copy_notes() {
  skip if running

  if await Clipboard.write(@text) {
    toasts.show("Copied as {@format.label}.", kind: :success)
  } else {
    toasts.show(
      "This browser wouldn't copy the notes. You can download them under Export.",
      kind: :error,
    )
  }
}

pub view CopyButton() {
  <button class="primary" on.click={copy_notes()}>
    <Icon name={icons.clipboard}/>"Copy notes"
  </button>
}

pub view Export() {
  <div class="panel">
    <div class="row">
      <div class="segmented" role="group" aria-label="Format">
        for choice in Format.all key choice {
          <button aria-pressed={choice == @format} on.click={@format = choice}>
            {choice.label}
          </button>
        }
      </div>
      <button class="end" on.click={Files.download(File([@text], @format.file_name))}>
        <Icon name={icons.download}/>
        "Download"
      </button>
    </div>
    <code_view.Lines text={@text} title={@format.file_name} line_numbers={false} wrap/>
  </div>
}
