// Text that turns into a field when it's clicked. Enter or leaving the field saves, and Escape
// doesn't.

pub view Rewritable(text: Str, label: Str, children: view(), on.save: Text) {
  var typed: Text? = none
  var takes_focus = false

  fn open() {
    @typed = text
    @takes_focus = false
  }

  fn save() {
    wording = @typed.take() else return
    on.save(wording)
  }

  if @typed is some(typed) {
    <textarea
      aria-label={label}
      rows="1"
      autofocus
      placeholder="Leave it blank for the original"
      value={typed}
      on.input={@typed = value}
      on.blur={save()}
      on.keydown.enter.prevent={
        @takes_focus = true
        save()
      }
      on.keydown.escape={
        @takes_focus = true
        @typed = none
      }
    ></textarea>
  } else {
    <button class="plain" aria-description="Rewrite" autofocus={@takes_focus} on.click={open()}>
      children()
    </button>
  }
}
