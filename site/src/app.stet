import icons { Icon }
import widgets/toasts

import ./draft
import ./log_view { LogCard }
import ./notes_view { Notes }
import ./welcome { Welcome }

view Page() {
  <div class="app">
    <header class="top">
      <h1><span class="logo"><Icon name={icons.flask_conical}/></span>"Change Log Distiller"</h1>
    </header>
    <main class="bench">
      <div class="inputs"><LogCard/></div>
      <div class="results">
        if draft.is_empty { <Welcome/> } else { <Notes/> }
      </div>
    </main>
    <toasts.ToastList/>
  </div>
}
