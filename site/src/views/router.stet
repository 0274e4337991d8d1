// The two queues, with every waiting packet drawn to scale, and the lines that drain them.
import icons { Icon }
import ../experience { recent_ms }
import ../family { Activity, Device, device_count }
import ../lineup { Place, lineup, to_follow }
import ../session
import ../settings { Direction }
import ../traffic/flow { sends_receipts }
import ../words { tenths_text }

// A queue is drawn this many units long, with its exit at 0.
const tube_length = 1000.0

live recent = session.evening.household.history.last(recent_ms)

pub view Router() {
  <section class="panel" aria-label="The queues">
    <h2>"Inside the router"</h2>
    <p class="lead">
      "Each stripe is a packet waiting its turn, and {widths_text(session.evening.household.plan.slower())}. "
      "Slow motion lets you follow a packet through."
    </p>
    for direction in Direction.all { <Way direction={direction}/> }
  </section>
}

table widths_text(slower: Direction?) -> Str {
  some(:up)   => "the way out of the house is the narrow one"
  some(:down) => "the way into the house is the narrow one"
  none        => "the ways in and out of the house are equally wide"
}

view Way(direction: Direction) {
  live dropped = Activity.all.sum(activity => @recent.tally(direction, activity).dropped)

  <div class="way {direction.name}">
    <h3>
      <strong>"{direction.noun} queue"</strong>
      <span class="fill">{fill_text(direction)}</span>
      if @dropped > 0 {
        <span class="drops">"{@dropped} dropped in {recent_ms / 1000} s"</span>
      }
      <span class="load">{load_text(direction)}</span>
    </h3>
    <div class="path">
      <Icon name={if direction == :up { icons.house } else { icons.cloud }} class="stop"/>
      <div class="approach"><Tube direction={direction}/></div>
      <Line direction={direction}/>
      <Icon name={if direction == :up { icons.cloud } else { icons.house }} class="stop"/>
    </div>
    <Occupants direction={direction}/>
  </div>
}

// A queue that has been shrunk is cut in the next millisecond, which a pause puts off.
fn fill_text(direction: Direction) -> Text {
  held = session.evening.household.link(direction).queue.waiting_bytes() / 1000
  size = session.settings.queue_kilobytes()
  if held > size {
    return "{held.with_commas()} kB, to be cut to {size.with_commas()}"
  }

  "{held.with_commas()} of {size.with_commas()} kB"
}

// The share of the line's capacity that an activity has lately used.
fn share(direction: Direction, activity: Activity) -> F64 {
  capacity = session.evening.household.plan.capacity(direction)
  F64(@recent.tally(direction, activity).bits()) / F64(capacity * max(@recent.ms, 1))
}

fn load_text(direction: Direction) -> Text {
  tenths = session.evening.household.plan.tenths(direction)
  used = Activity.all.sum(activity => share(direction, activity)) * (F64(tenths) / 10.0)
  "Using {used.to_fixed(1)} of {tenths_text(tenths)} Mbit/s"
}

view Tube(direction: Direction) {
  live is_fair = session.settings.is_fair
  live places = lineup(session.evening.household.link(direction), @is_fair)
  live scale = tube_length / F64(session.settings.policy().room)

  // Each doubling of the queue adds the same length, so that the shortest can still be seen.
  <div class="tube" class.fair={@is_fair} style.width="{28 + 12 * session.settings.queue_step}%">
    <svg
      viewBox="0 0 {tube_length} {if @is_fair { device_count } else { 1 }}"
      preserveAspectRatio="none"
      aria-hidden="true"
    >
      for activity in Activity.all {
        <path class="of-{activity.name}" d={stripes(@places, activity, @scale)}/>
      }
    </svg>
    if @is_fair {
      <div class="owners" aria-hidden="true">
        for device in Device.all { <span>{device.owner}</span> }
      </div>
    }
    if to_follow(@places) is some(place) {
      along = min(F64(place.bytes_ahead) * @scale / tube_length, 1.0)
      <div class="pin" style.--along="{(along * 100.0).round_to(1)}%" aria-hidden="true">
        <span>"{place.activity.device.owner}'s packet: {place.packets_ahead} ahead"</span>
      </div>
    }
  </div>
}

// One activity's packets as an SVG path. They have gaps between them when there's room to see
// those.
fn stripes(places: [Place], activity: Activity, scale: F64) -> Text {
  var path = ""
  for place in places {
    if place.activity != activity { continue }
    full = F64(place.size) * scale
    width = (if full > 8.0 { full - 2.5 } else { full }).to_fixed(2)
    path.add("M{(F64(place.bytes_ahead) * scale).to_fixed(2)} {place.row}h{width}v1h-{width}z")
  }

  path
}

// The line's thickness is in proportion to its capacity, and each activity fills its share.
view Line(direction: Direction) {
  plan = session.evening.household.plan
  widest = max(plan.tenths(:up), plan.tenths(:down))

  <div
    class="line"
    style.height="{(F64(100 * plan.tenths(direction)) / F64(widest)).round_to(2)}%"
    style.--flow="{-(session.evening.household.ms / 12 % 18)}px"
  >
    for activity in Activity.all {
      <span
        class="of-{activity.name}"
        style.height="{(share(direction, activity) * 100.0).round_to(1)}%"
      ></span>
    }
  </div>
}

fn cargo(activity: Activity, direction: Direction) -> Text {
  if sends_receipts(activity, direction) { "{activity.noun} receipts" } else { activity.noun }
}

view Occupants(direction: Direction) {
  <ul class="occupants" aria-label="Packets in the {direction.noun} queue">
    for activity in Activity.all {
      waiting = session.evening.household.link(direction).queue.lane(activity).waiting.size()
      if waiting > 0 or @recent.tally(direction, activity).delivered > 0 {
        <li class="of-{activity.name}">
          <b>{waiting.with_commas()}</b>" {cargo(activity, direction)}"
        </li>
      }
    }
  </ul>
}
