// The picture in each room. These illustrate the room's figures, and move with the evening's clock.
import icons { Icon }
import ../experience { Experience, Mood }
import ../family { Activity }
import ../session
import ../settings { Direction }
import ../traffic/film { Quality, full_buffer_ms }
import ../traffic/flow { habit }

live now_ms = session.evening.household.ms

pub table icon_for(activity: Activity) -> icons.Drawing {
  :call     => icons.video
  :sync     => icons.file_text
  :backup   => icons.image
  :game     => icons.gamepad_2
  :download => icons.package
  :film     => icons.clapperboard
}

pub view Screen(experience: Experience) {
  activity = experience.activity
  delay_ms = experience.reading.delay_ms else 0

  <svg class="picture" viewBox="0 0 160 90" aria-hidden="true">
    match habit(activity) {
      _ if experience.mood == :off => <Icon
        name={icon_for(activity)}
        x="64"
        y="24"
        width="32"
        height="32"
        class="asleep"
      />
      :bulk(direction) => <Transfer activity={activity} direction={direction}/>
      :streaming => <Film/>
      _ if activity == :call => <Call mood={experience.mood} delay_ms={delay_ms}/>
      else => <Game delay_ms={delay_ms}/>
    }
  </svg>
}

// A wave between -1 and 1.
fn wave(ms: Int, period_ms: Int) -> F64 { (F64(ms) * 6.2832 / F64(period_ms)).sin() }

table freeze_ms(mood: Mood) -> Int {
  :bad      => 900
  :strained => 220
  else      => 1
}

// Maya as the others see her, and in the corner as she sees herself.
view Call(mood: Mood, delay_ms: Int) {
  live seen_ms = (@now_ms - delay_ms) / freeze_ms(mood) * freeze_ms(mood)

  <Maya ms={@seen_ms}/>
  if mood.is_troubled() {
    for block in 0..if mood == :bad { 9 } else { 2 } {
      scatter = (@seen_ms / freeze_ms(mood) * 37 + block * 53).abs() % 61
      <rect
        class="glitch tone-{block % 3}"
        x={36 + scatter % 7 * 11}
        y={6 + scatter % 9 * 9}
        width={11 + block % 3 * 11}
        height="9"
      />
    }
  }
  <svg x="117" y="4" width="39" height="30" viewBox="25 0 110 85"><Maya ms={@now_ms}/></svg>
  <rect class="frame" x="117" y="4" width="39" height="30" rx="1"/>
}

view Maya(ms: Int) {
  <rect width="160" height="90" fill="#24565e"/>
  <rect x="12" y="12" width="26" height="32" rx="2" fill="#39767c"/>
  <path d="M44 92q2-26 36-26t36 26z" fill="#f0c75e"/>
  <g class="head" transform="rotate({(wave(ms, 2300) * 9.0).to_fixed(1)} 80 72)">
    <path d="M57 62q-7-50 23-50t23 50z" fill="#2a1b20"/>
    <rect x="74" y="56" width="12" height="15" rx="5" fill="#b87a52"/>
    <ellipse cx="80" cy="41" rx="17" ry="20" fill="#d09468"/>
    <path d="M61 37q2-21 21-19t17 19q-13-3-19-12q-6 9-19 12z" fill="#2a1b20"/>
    <circle cx="73" cy="40" r="1.9" fill="#2a1b20"/>
    <circle cx="87" cy="40" r="1.9" fill="#2a1b20"/>
    <ellipse cx="80" cy="51" rx="5" ry={2.4 + 1.6 * wave(ms, 370)} fill="#6d2730"/>
  </g>
}

// The outline is where Leo has steered to, and the car is where the game thinks he is.
view Game(delay_ms: Int) {
  <rect width="160" height="90" fill="#2c4a2a"/>
  <rect x="26" width="108" height="90" fill="#2b2f3d"/>
  <path class="road-lines" d="M62 0v90M98 0v90" stroke-dashoffset={-(@now_ms / 8 % 24)}/>
  <g class="car" transform="translate({steer(@now_ms - delay_ms)} 24)">
    <path d="M-10 4h20v7h-20zM-10 20h20v7h-20z" fill="#0b0d14"/>
    <rect x="-8" width="16" height="31" rx="5" fill="currentColor"/>
    <rect x="-5" y="9" width="10" height="7" rx="2" fill="#2b2f3d"/>
  </g>
  <rect
    class="steering"
    transform="translate({steer(@now_ms)} 24)"
    x="-11"
    y="-3"
    width="22"
    height="37"
    rx="7"
  />
}

fn steer(ms: Int) -> F64 { 80.0 + 36.0 * wave(ms, 3400) }

view Film() {
  live player = session.evening.household.flow(:film).player
  live drift = F64(@player.played_ms % 16_000) / 100.0

  <g class="film is-{(@player.showing() else Quality.lowest).name}">
    <rect x="-10" y="-10" width="180" height="110" fill="#5b2a6b"/>
    <rect x="-10" y="26" width="180" height="70" fill="#b0457c"/>
    <rect x="-10" y="42" width="180" height="50" fill="#f08a6c"/>
    <circle cx="104" cy="42" r="16" fill="#ffe3a3"/>
    <path d="M18 14h1M44 8h1M70 18h1M128 10h1M146 19h1" stroke="white"/>
    for lap in 0..2 {
      <path
        transform="translate({F64(lap * 160) - @drift})"
        fill="#2a1740"
        d="M0 56l22-22l16 17l10-8l22 20l24-12l14 8l26-21l27 18v44H0z"
      />
    }
    <path d="M56 26q4-4 7 1q3-5 7-1M74 33q3-3 5 1q2-4 5-1" fill="none" stroke="#2a1740"/>
  </g>
  <rect y="87" width="160" height="3" fill="#0008"/>
  <rect
    class="buffer"
    y="87"
    width={@player.buffered_ms() * 160 / full_buffer_ms}
    height="3"
    fill="currentColor"
  />
}

// The files move only as bytes are delivered, one place for each megabyte.
view Transfer(activity: Activity, direction: Direction) {
  live bytes = session.evening.household.link(direction).queue.lane(activity).delivered_bytes
  live shift = F64(@bytes % 1_000_000) / 1_000_000.0 * if direction == :up { 1.0 } else { -1.0 }

  <rect class="backdrop" width="160" height="90"/>
  for place in 0..6 {
    along = F64(place) + @shift - 1.0
    <g
      transform="translate({along * 31.0 + 4.0} {52.0 - along * 9.0})"
      opacity={(1.6 - (along - 1.6).abs() * 0.8).clamp(0.0, 1.0)}
    >
      <Icon name={icon_for(activity)} width="24" height="24"/>
    </g>
  }
  <path d="M120 38a9 9 0 0 1 1-18a13 13 0 0 1 24 1a8.5 8.5 0 0 1 1 17z" fill="#dfe6ff"/>
}
