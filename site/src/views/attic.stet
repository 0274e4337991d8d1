// The roof of the house, which says who slowed the Internet and what to try next.
import ../experience { Experience }
import ../family { Device }
import ../reading { Cause, to_ms }
import ../session
import ../settings { gentle_cap }
import ../verdict { Suggestion, Verdict, suggest, verdict_on }
import ../words { list_text, ms_text, percent_text }

live verdict = verdict_on(session.experiences)
live suggestion = suggest(@verdict, session.running, session.settings)

pub view Attic() {
  <section class="attic" aria-label="The verdict">
    <h2 aria-live="polite"><Headline verdict={@verdict}/></h2>
    <p class="evidence">{evidence(@verdict)}</p>
    <div class="next" tabindex="-1">
      if session.is_settling {
        <p class="muted">
          if session.is_paused { "Resume to see what happens." } else { "Watch what happens…" }
        </p>
      } else if @suggestion is some(suggestion) {
        <button class="primary" on.click={session.follow(suggestion)}>{label(suggestion)}</button>
      } else {
        <p class="muted">"Further down, you can see how other settings would have done."</p>
      }
    </div>
  </section>
}

view Headline(verdict: Verdict) {
  match verdict {
    :quiet => "Nobody. The house is quiet."
    :smooth => <span class="relief">"Nobody."</span> " All is well."
    :troubled(victim, :held_up(named)) => {
      <span class="of-{named[0].activity.name} culprit">"{owners(named)} did."</span>
      " {victim.activity.title()} is {victim.word.lower_ascii()}."
    }
    :troubled(victim, :losing_packets) => "{victim.activity.title()} is losing packets."
    :troubled(victim, :short_of_speed) => "{victim.activity.title()} is short of speed."
  }
}

fn owners(causes: [Cause]) -> Text {
  devices = Device.all.filter(device => causes.any(cause => cause.activity.device == device))
  list_text(devices.map(device => Text(device.owner)))
}

fn evidence(verdict: Verdict) -> Text {
  match verdict {
    :quiet => "Switch something on, and its packets will go straight through."
    :smooth => "No call, game or film is in trouble just now."
    :troubled(victim, :held_up(named)) => held_up_text(victim, named)
    :troubled(victim, :losing_packets) => "The router has no room for {percent_text(victim.reading.lost_percent)} of them, and drops them."
    :troubled(_, :short_of_speed) => "Little of anyone else's traffic is ahead of it, but it isn't getting all the data that it needs."
  }
}

fn held_up_text(victim: Experience, named: [Cause]) -> Text {
  cost = ms_text(to_ms(named.sum(cause => cause.microseconds)))
  "Each round trip waits {ms_text(victim.reading.wait_ms)}, mostly in the {victim.reading.longer_queue.noun} queue. "
    + "For {cost} of that, the line is sending {list_text(named.map(cause => cause.activity.title()))}."
}

fn label(suggestion: Suggestion) -> Text {
  match suggestion {
    :start(activity) => "Now start {activity.title()}"
    :take_turns => "Try fair turns"
    :cap_transfers => "Try a cap of {gentle_cap}%"
    :shorten_queue => "Try a short queue"
  }
}
