// The filters, which hide kinds of chore and muted words.
import icons { Icon }

import ./draft
import ./kinds { Kind }
import ./outcomes

view ChoreToggle(kind: Kind) {
  count = outcomes.count_chores(draft.groups, kind)

  if count == 0 { return }

  <label class="chore">
    <input
      type="checkbox"
      aria-label="Hide {kind.label}"
      checked={not draft.choices.shown_chores.has(kind)}
      on.change={draft.show_chores(kind, not checked)}
    />
    {kind.label}
    <small>{count}</small>
  </label>
}

pub view Filters() {
  live chores = Kind.all.filter(kind => kind.is_chore())

  <section class="panel filters" aria-labelledby="filters-title">
    <h2 id="filters-title">"Hide from the notes"</h2>
    <div class="chores">
      for kind in @chores key kind { <ChoreToggle kind={kind}/> }
    </div>
    <label>
      "Messages that mention"
      <input
        placeholder="such as beta, internal"
        value={draft.choices.muted}
        on.input={draft.set_muted(value)}
      />
    </label>
    <p class="hint">
      <Icon name={icons.lock}/>
      " Filters never hide a breaking change, or an entry that you've reworded, moved or split off."
    </p>
  </section>
}
