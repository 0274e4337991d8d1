// The boxes in which the family enters its own line's speeds.
import ../entry { Typed, read_entry, refusal_text }
import ../session
import ../settings { Direction }

pub view OwnLine() {
  var typed = Typed.of(session.evening.household.plan)
  var refused: List<Direction> = []

  fn use_speeds() {
    match read_entry(@typed) {
      :accepted(plan) => {
        (@typed, @refused) = (Typed.of(plan), [])
        session.change_plan(plan)
      }
      :refused(boxes) => @refused = boxes
    }
  }

  <form class="panel own-line" aria-label="Our own line's speeds" on.submit={use_speeds()}>
    <SpeedBox direction={:down} text={edit @typed.down} is_refused={@refused.has(:down)}/>
    <SpeedBox direction={:up} text={edit @typed.up} is_refused={@refused.has(:up)}/>
    <button class="primary">"Use these speeds"</button>
  </form>
}

view SpeedBox(direction: Direction, edit text: Text, is_refused: Bool) {
  <div class="box box-{direction.name}">
    <label>
      if direction == :down { "Download (Mbit/s)" } else { "Upload (Mbit/s)" }
      <input
        inputmode="decimal"
        autocomplete="off"
        aria-invalid={is_refused}
        aria-describedby="refusal-{direction.name}"
        value={edit @text}
      />
    </label>
    <small id="refusal-{direction.name}" class="refusal" role="alert">
      if is_refused { {refusal_text(direction)} }
    </small>
  </div>
}
