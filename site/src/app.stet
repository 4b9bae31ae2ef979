import icons { Icon }
import widgets/dialog
import widgets/tabs
import widgets/toasts
import widgets/tooltips

import ./doubts_view { Doubts }
import ./draft
import ./export_view { CopyButton, Export }
import ./filters_view { Filters }
import ./log_view { LogCard }
import ./notes_view { Notes }
import ./pipeline_view { Pipeline }
import ./request_folds
import ./screens { Screen }
import ./trace_view { Trace }
import ./welcome { Welcome }

// Her wording is only ever erased after she has agreed to it.
claim before draft.start_over() { dialog.confirm returned true }

action ask_to_start_over() {
  skip if running

  detail = "This erases the log, your wording and the version. Your filters are kept."
  if await dialog.confirm(
    "Start a new release?",
    detail: detail,
    accept: "Erase",
    is_destructive: true,
  ) {
    draft.start_over()
  }
}

view TopBar() {
  <header class="top">
    <h1><span class="logo"><Icon name={icons.flask_conical}/></span>"Change Log Distiller"</h1>
    <button
      class="ghost icon"
      aria-label="Undo"
      data-tip="Undo"
      disabled={not draft.steps.can_undo()}
      on.click={draft.step_back()}
    >
      <Icon name={icons.undo_2}/>
    </button>
    <button
      class="ghost icon"
      aria-label="Redo"
      data-tip="Redo"
      disabled={not draft.steps.can_redo()}
      on.click={draft.step_forward()}
    >
      <Icon name={icons.redo_2}/>
    </button>
    <button class="ghost" aria-label="New release" on.click={ask_to_start_over()}>
      <Icon name={icons.file_plus}/>
      <span class="wide-only">"New release"</span>
    </button>
  </header>
}

view Results() {
  live lacks_parents = request_folds.would_fold_with_parents(draft.groups.history)

  <Pipeline/>
  if @lacks_parents {
    <p class="alert">
      <span>
        "Paste " <code>"git log --parents"</code> " to fold each pull request into one entry."
      </span>
    </p>
  }
  <Doubts/>
  <div class="toolbar">
    <tabs.Tabs
      id="results"
      aria-label="Results"
      items={Screen.all}
      selected={screens.current}
      on.select={screens.show(value)}
    >
      view label(screen) { {screen.label} }
    </tabs.Tabs>
    <CopyButton/>
  </div>
  <tabs.Panel id="results">
    match screens.current {
      :notes => <Notes/>
      :trace => <Trace/>
      :export => <Export/>
    }
  </tabs.Panel>
}

fn press(key: KeyEvent) {
  if key.in_text_field or not (key.ctrl or key.meta) or key.key.lower_ascii() != "z" { return }
  key.prevent_default()
  if key.shift { draft.step_forward() } else { draft.step_back() }
}

view Page() {
  <div class="app" on.keydown={press(event)}>
    <TopBar/>
    <main class="bench">
      <div class="inputs">
        <LogCard/>
        if not draft.is_empty { <Filters/> }
      </div>
      <div class="results">
        if draft.is_empty { <Welcome/> } else { <Results/> }
      </div>
    </main>
    <dialog.ConfirmDialog/>
    <toasts.ToastList/>
    <tooltips.Tooltips/>
  </div>
}
