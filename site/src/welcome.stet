// What the page shows before there's a log.
import icons { Icon }

import ./draft
import ./sample

pub view Welcome() {
  <section class="welcome">
    <h2>"Three hundred commits in. " <em>"One page of news out."</em></h2>
    <p class="pitch">
      "Paste your change messages. Reverted work cancels out, follow-up fixes fold into their "
      "features, chores step aside, and what's left is yours to reword."
    </p>
    <div class="row">
      <button class="primary" on.click={draft.set_log(sample.log)}>"Try a sample log"</button>
      <span class="muted">"Nothing leaves your browser."</span>
    </div>
    <div class="example" role="img" aria-label="Seven messages become two entries">
      <ul class="before">
        <li class="canceled">"Revert \"feat: add themes\""</li>
        <li class="announced">"fix!: stop reading old keys"</li>
        <li class="hidden">"ci: cache packages"</li>
        <li class="folded">"fix: tags lost color (#12)"</li>
        <li class="canceled">"feat: add themes"</li>
        <li class="hidden">"Fix typo"</li>
        <li class="announced">"feat: add tags (#12)"</li>
      </ul>
      <Icon name={icons.arrow_right}/>
      <div class="after">
        <strong>"Version 2.0.0"</strong>
        <b>"Breaking changes"</b>
        <span>"Stop reading old keys"</span>
        <b>"New features"</b>
        <span>"Add tags " <small>"#12"</small></span>
      </div>
    </div>
    <ul class="promises">
      <li><b>"Reverted stays out."</b>"Unless the revert was itself reverted."</li>
      <li><b>"Breaking stays in."</b>"No filter can hide a breaking change."</li>
      <li><b>"Nothing goes missing."</b>"Each message has one entry, or one reason why not."</li>
    </ul>
  </section>
}
