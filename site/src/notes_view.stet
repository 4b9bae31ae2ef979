// The release notes, as a sheet of paper.
import avatar { Avatar }
import icons { Icon }

import ./draft
import ./entry_view { EntryRow, Prose }
import ./kinds { Heading }
import ./version { Suggestion }

fn reason(suggestion: Suggestion) -> Text {
  count = suggestion.count
  match suggestion.bump {
    :major => "for {count.with_noun("breaking change", "breaking changes")}"
    :minor => "for {count.with_noun("feature added or removed", "features added or removed")}"
    :patch => "for {count.with_noun("fix or small change", "fixes or small changes")}"
    :nothing => "since nothing changes for users"
  }
}

view Masthead() {
  live last = version.read(draft.last_version)
  live is_unreadable = @last is none and not draft.last_version.is_blank()

  <header class="masthead">
    <div>
      <h2>{draft.title}</h2>
      <p class="bump">
        <strong class="size-{draft.suggestion.bump.name}">{draft.suggestion.bump.label}</strong>
        " {reason(draft.suggestion)}"
        if @last?.major == 0 and draft.suggestion.bump == :major {
          ". Before 1.0, that moves the second number."
        }
      </p>
    </div>
    <label>
      "Last release"
      <input
        placeholder={if draft.is_sample { draft.last_version } else { "such as 1.4.2" }}
        aria-invalid={@is_unreadable}
        value={draft.choices.version}
        on.input={draft.set_version(value)}
      />
      if @is_unreadable { <small class="danger">"Write it like 1.4.2"</small> }
    </label>
  </header>
}

view Section(heading: Heading) {
  live entries = draft.distilled.under(heading)

  if not @entries.is_empty() {
    <section class="under-{heading.name}">
      <h3>{heading.title}</h3>
      <ul class="entries">
        for entry in @entries { <EntryRow entry={entry}/> }
      </ul>
    </section>
  }
}

view Thanks() {
  <section>
    <h3>"Thanks"</h3>
    if draft.credits.is_empty() {
      <p class="hint">
        "This log names nobody to thank. The full output of git log has its authors."
      </p>
    }
    <ul class="people">
      for person in draft.credits {
        <li>
          <Avatar name={person.name.trim_prefix("@")}/>
          <span class="person">{person.name}</span>
          if person.words is some(words) {
            <span class="work">"for \""<Prose text={words}/>"\""</span>
          }
          <small>{person.commits.with_noun("commit", "commits")}</small>
        </li>
      }
    </ul>
  </section>
}

pub view Notes() {
  <article class="paper" aria-label="Release notes" tabindex="-1">
    <Masthead/>
    <p class="hint how">
      <Icon name={icons.pen_line}/>" Click any entry to put it in your own words."
    </p>
    for heading in Heading.all key heading { <Section heading={heading}/> }
    if draft.distilled.entries.is_empty() {
      <p class="empty">"There are no changes to announce. Every message was canceled or hidden."</p>
    }
    <Thanks/>
  </article>
}
