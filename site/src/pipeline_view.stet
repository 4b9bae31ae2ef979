// The stages, with how many messages each has taken out.
import ./draft
import ./outcomes { Outcome }
import ./screens
import ./streams

pub view Pipeline() {
  live counts = Outcome.all.map(outcome => outcomes.count(draft.distilled, outcome))

  <section class="pipeline" aria-label="What became of the messages">
    <svg viewBox="0 0 1000 100" preserveAspectRatio="none" aria-hidden="true">
      for outcome in Outcome.all key outcome {
        <path class={outcome.name} d={streams.outline(outcome, @counts)}/>
      }
    </svg>
    <div class="stages">
      <button
        class="plain stage"
        aria-label="Trace all {draft.messages.size} pasted"
        on.click={screens.show_trace(none)}
      >
        <strong>{draft.messages.size.with_commas()}</strong>
        <span>"Pasted"</span>
        <small class="wide-only">"change messages"</small>
      </button>
      for outcome in Outcome.all key outcome {
        count = @counts[Int(outcome)]
        <button
          class="plain stage {outcome.name}"
          aria-label="Trace the {count} {outcome.name}"
          on.click={screens.show_trace(outcome)}
        >
          <strong>{count.with_commas()}</strong>
          <span>{outcome.label}</span>
          <small class="wide-only">{outcome.explanation}</small>
        </button>
      }
    </div>
  </section>
}
