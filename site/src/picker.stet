// A dialog in which she searches a list, and picks one of its options.
import widgets/combobox
import widgets/dialog

// `children` says what the question is about. The caller finds the options that fit `search`.
pub view Picker(
  question: Str,
  search_label: Str,
  no_options: Str,
  edit search: Text,
  options: [Int],
  on.pick: Int,
  on.close,
  children: view(),
  row: view(Int),
  ...dialog.Dialog,
) {
  <dialog.Dialog aria-label={question} on.close={on.close()} ...>
    <h2>{question}</h2>
    <p>children()</p>
    <combobox.Combobox
      aria-label={search_label}
      placeholder={search_label}
      class="search"
      autofocus
      mode={:always_open}
      no_options={no_options}
      text={@search}
      options={options}
      on.input={@search = value}
      on.pick={on.pick(value)}
      row={row}
    />
    <footer><button on.click={on.close()}>"Cancel"</button></footer>
  </dialog.Dialog>
}
