// The router's three remedies, which take effect at once.
import ../session
import ../settings {
  CapPercent, Direction, QueueStep, Settings, cap_step, largest_queue_step, lowest_cap, uncapped,
}
import ../words { ms_text, queue_size_text, speed_text }

live settings = session.settings
live plan = session.evening.household.plan

fn resize(step: Int) {
  session.adjust(Settings { ..@settings, queue_step: QueueStep.of(step) else return })
}

fn cap(percent: Int) {
  session.adjust(Settings { ..@settings, cap_percent: CapPercent.of(percent) else return })
}

fn drain_text(direction: Direction) -> Text {
  ms_text(8 * @settings.policy().room / @plan.capacity(direction))
}

fn cap_text(direction: Direction) -> Text {
  speed_text(F64(@plan.tenths(direction) * @settings.cap_percent) / 1000.0)
}

pub view Remedies() {
  live size = queue_size_text(@settings.queue_step)
  live share = if @settings.cap_percent == uncapped { "No cap" } else { "{@settings.cap_percent}%" }

  <section class="panel remedies" aria-label="Remedies">
    <h2>"Try a remedy"</h2>
    <label class="size">
      <span class="name">"Resize the queue" <output aria-hidden="true">{@size}</output></span>
      <input
        type="range"
        aria-label="Resize the queue"
        aria-valuetext={@size}
        min="0"
        max={largest_queue_step}
        value={Int(@settings.queue_step)}
        on.input={resize(value)}
      />
      <small>
        "When it's full, it takes {drain_text(:up)} to empty going up, or {drain_text(:down)} coming down."
      </small>
    </label>
    <label class="cap">
      <span class="name">"Cap big transfers" <output aria-hidden="true">{@share}</output></span>
      <input
        type="range"
        aria-label="Cap big transfers"
        aria-valuetext={@share}
        min={lowest_cap}
        max={uncapped}
        step={cap_step}
        value={Int(@settings.cap_percent)}
        on.input={cap(value)}
      />
      <small>
        if @settings.cap_percent == uncapped {
          "The sync, the backup and the download may take all that they can get."
        } else {
          "The sync and the backup share {cap_text(:up)}, and the download gets {cap_text(:down)}."
        }
      </small>
    </label>
    <label class="turns">
      <span class="name">
        "Give each device a fair turn"
        <input
          type="checkbox"
          role="switch"
          aria-label="Give each device a fair turn"
          checked={@settings.is_fair}
          on.change={session.adjust(Settings { ..@settings, is_fair: checked })}
        />
      </span>
      <small>
        if @settings.is_fair {
          "Each device has a lane of its own, and the router takes from them in turn."
        } else {
          "For now everyone shares one lane, and whatever came first goes first."
        }
      </small>
    </label>
  </section>
}
