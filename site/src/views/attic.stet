// The roof of the house, which says who slowed the Internet and what to try next.
import ../roof { button_text, evidence_text, headline, reason_text }
import ../session
import ../suggestion { suggest }
import ../verdict { verdict_on }

live verdict = verdict_on(session.experiences)

live suggestion =
  suggest(@verdict, session.running, session.settings, session.evening.household.plan)

pub view Attic() {
  <section class="attic" aria-label="The verdict">
    <h2 aria-live="polite"><Headline/></h2>
    <p class="evidence">{evidence_text(@verdict)}</p>
    <div class="next" tabindex="-1">
      if session.is_settling or @verdict == :too_soon {
        <p class="muted">
          if session.is_paused { "Resume to see what happens." } else { "Watch what happens…" }
        </p>
      } else if @suggestion is some(suggestion) {
        <p>{reason_text(suggestion)}</p>
        <button class="primary" on.click={session.follow(suggestion)}>
          {button_text(suggestion)}
        </button>
      } else {
        <p class="muted">"Further down, you can see how other settings would have done."</p>
      }
    </div>
  </section>
}

view Headline() {
  for i, phrase in headline(@verdict) key i {
    match phrase {
      :plain(text) => "{text}"
      :relief(text) => <span class="relief">{text}</span>
      :culprit(name, activity) => <span class="culprit of-{activity.name}">{name}</span>
    }
  }
}
