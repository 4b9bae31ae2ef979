// Every message, with its entry or the reason that it has none.
import fields
import extra/data_table { DataTable, FilterOption }

import ./curation
import ./draft
import ./outcomes { Outcome }
import ./pairing
import ./screens

data Row {
  at: Int,
  line: Int,
  hash: Text,
  message: Text,
  author: Text,
  outcome: Outcome,
  why: Text,
}

Row is fields.Fields

fn row_for(at: Int) -> Row {
  message = draft.messages[at]
  Row {
    at,
    line: message.line,
    hash: message.hash.first_bytes(7),
    message: outcomes.traced_subject(draft.groups, at),
    author: message.author(),
    outcome: outcomes.of(draft.distilled.fates[at], at),
    why: outcomes.explain(draft.groups, draft.distilled, at),
  }
}

fn bring_back(at: Int) {
  lead = draft.groups.lead_of[at]
  draft.revise(
    it => curation.bring_back(edit it, draft.messages, lead, draft.groups.members()[lead])
  )
}

view Why(row: Row) {
  fate = draft.distilled.fates.get(row.at) else return
  message = draft.messages.get(row.at) else return

  if fate is :announced(lead) {
    <button class="link why" on.click={screens.show_entry(lead)}>{row.why}</button>
  } else {
    <span class="why">{row.why}</span>
    if not message.paired_lines.is_empty() {
      <button class="link" on.click={draft.revise(it => pairing.pair(edit it, message, none))}>
        "Unpair"
      </button>
    }
    if outcomes.can_bring_back(fate) {
      <button
        class="link back"
        aria-label="Bring back line {row.line}"
        on.click={bring_back(row.at)}
      >
        "Bring back"
      </button>
    }
  }
}

pub view Trace() {
  live rows = List.filled_by(draft.messages.size, at => row_for(at)).sorted_by(row => row.line)
  live options =
    Outcome.all.map(outcome => FilterOption { value: outcome.name, label: outcome.label })
  live columns = [
    data_table.column("message", "Message", cell_class: "wrap", also_shows: ["hash", "author"]),
    data_table.column("outcome", "Outcome", options: @options, cell_class: "card-top"),
    data_table.column("why", "Where or why", cell_class: "wrap"),
  ]
  live table = data_table.table(
    @rows,
    row => "{row.line}",
    @columns,
    screens.trace_query,
    on.query: screens.set_trace_query(value),
  )

  <div class="panel trace">
    <DataTable table={@table} label="Messages" class="in-pane">
      view cell(row, field) {
        match field {
          "message" => {
            <span class="message">{row.message}</span>
            <small>
              {[row.hash, row.author, "line {row.line}"].filter(part => part != "").join(" · ")}
            </small>
          }
          "outcome" => <span class="outcome {row.outcome.name}">{row.outcome.label}</span>
          else => <Why row={row}/>
        }
      }
    </DataTable>
  </div>
}
