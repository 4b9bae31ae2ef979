// Which of the results is showing.
import extra/data_table { Query }

import ./outcomes { Outcome }

pub table Screen | label: Str {
  notes          | "Notes"
  trace          | "Trace"
  export         | "Export"
}

const page_size = 50

pub var current = Screen.notes
pub var trace_query = Query { page_size }

pub fn show(screen: Screen) { @current = screen }

pub fn set_trace_query(query: Query) { @trace_query = query }

// With no outcome, the trace has every message.
pub fn show_trace(outcome: Outcome?) {
  all = Query { page_size }
  @trace_query = if outcome is some(only) {
    all.with_filter("outcome", only.name, true)
  } else {
    all
  }

  @current = :trace
}

pub fn show_entry(lead: Int) {
  @current = :notes
  Window.focus("entry-{lead}")
}
