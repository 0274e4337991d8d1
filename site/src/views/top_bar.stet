// The title, the family's plan and the evening's clock.
import icons { Icon }
import ../session { MenuItem, Pace }
import ../settings { Plan }
import ../words { clock_text, tenths_text }
import ./own_line { OwnLine }

fn plan_text(plan: Plan) -> Text {
  "{tenths_text(plan.down_tenths)} Mbit/s down, {tenths_text(plan.up_tenths)} up"
}

pub view TopBar() {
  <header>
    <h1>"Who slowed the Internet?"</h1>
    <select
      aria-label="Internet plan"
      value={session.menu_item}
      on.change={session.choose_from_menu(value)}
    >
      for item in MenuItem.all {
        <option value={item.name}>{item.plan.map(plan_text) else "Our own line"}</option>
      }
    </select>
    <div class="segmented" role="group" aria-label="Speed">
      for pace in Pace.all {
        <button aria-pressed={pace == session.pace} on.click={session.set_pace(pace)}>
          {pace.label}
        </button>
      }
    </div>
    <button class="pause" on.click={session.toggle_pause()}>
      if session.is_paused {
        <Icon name={icons.play}/>"Resume"
      } else {
        <Icon name={icons.pause}/>"Pause"
      }
    </button>
    <span class="clock" role="timer" aria-label="Time into the evening">
      {clock_text(session.evening.household.ms)}
    </span>
    <button class="ghost" on.click={session.start_over()}>
      <Icon name={icons.rotate_ccw}/>"Start over"
    </button>
  </header>
  if session.menu_item == :own { <OwnLine/> }
}
