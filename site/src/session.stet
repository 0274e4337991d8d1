// The page's state, and the clock that drives it.
import ./comparison { most_own_settings, presets }
import ./evening { Evening }
import ./experience { experience_of }
import ./family { Activity, Running }
import ./searching
import ./settings { Plan, Settings, basic_plan, family_plan, premium_plan }
import ./suggestion { Suggestion }

// A hidden tab gets no frames, so a longer gap than this isn't made up for.
const longest_frame_ms = 250.0

// A change takes about this long to show in the figures, and nothing more is suggested until then.
const settling_ms = 6000

// How much of the evening the replays that are behind make up in a frame, between them.
const catch_up_ms = 2000

pub table Pace | label: Str    | factor: F64 {
  slow         | "Slow motion" | 0.05
  real         | "Real time"   | 1.0
  fast         | "Fast"        | 4.0
}

// The entries in the plan menu. The family's own line has whatever speeds they enter.
pub table MenuItem | plan: Plan? {
  basic            | basic_plan
  family           | family_plan
  premium          | premium_plan
  own              | none
}

pub var evening = opening()
pub var menu_item = MenuItem.family
pub var settings = Settings {}
pub var pace = Pace.real
pub var is_paused = false
var settled_at_ms = 0

pub live is_settling = @evening.household.ms < @settled_at_ms
pub live has_room_to_compare = @evening.replays.size < presets.size + most_own_settings
live replays_behind = @evening.replays.count(replay => replay.household.ms < @evening.household.ms)
pub live running = @evening.running()

pub live experiences =
  Activity.all.map(activity => experience_of(activity, @running.has(activity), @evening.household))

// The page opens on an evening that was going well until Sam's backup began.
fn opening() -> Evening {
  var so_far = Evening(family_plan, Running.of([:call, :game, :film]))
  so_far.advance(12_000, Settings {})
  so_far.toggle(:backup)
  so_far.advance(8000, Settings {})
  for preset in presets { so_far.compare(preset.settings) }
  so_far
}

fn note_change() { @settled_at_ms = @evening.household.ms + settling_ms }

pub fn toggle(activity: Activity) {
  @evening.toggle(activity)
  note_change()
}

pub fn adjust(settings: Settings) {
  @settings = settings
  note_change()
}

pub fn follow(suggestion: Suggestion) {
  match suggestion {
    :start(activity) => toggle(activity)
    :take_turns => adjust(Settings { ..@settings, is_fair: true })
    :cap_transfers(cap_percent, _) => adjust(Settings { ..@settings, cap_percent })
    :shorten_queue(queue_step) => adjust(Settings { ..@settings, queue_step })
  }
}

pub fn choose_from_menu(item: MenuItem) {
  @menu_item = item
  if item.plan is some(plan) { change_plan(plan) }
}

// Another plan is another line, so the evening begins again, with the same things going on.
pub fn change_plan(plan: Plan) {
  if plan == @evening.household.plan { return }
  var fresh = Evening(plan, @running)
  for replay in @evening.replays { fresh.compare(replay.settings) }
  @evening = fresh
  searching.clear()
  note_change()
}

pub fn compare_current() {
  if @has_room_to_compare { @evening.compare(@settings) }
}

pub fn stop_comparing(settings: Settings) { @evening.stop_comparing(settings) }

pub fn start_over() {
  (@evening, @settings, @pace, @is_paused) = (opening(), Settings {}, :real, false)
  (@menu_item, @settled_at_ms) = (:family, 0)
  searching.start_over()
}

pub fn set_pace(pace: Pace) { (@pace, @is_paused) = (pace, false) }

pub fn toggle_pause() { @is_paused = not @is_paused }

task keep_time {
  run while not @is_paused or @replays_behind > 0

  var last_frame = await Window.next_frame(), owed_ms = 0.0
  loop {
    now = await Window.next_frame()
    if not @is_paused {
      owed_ms += min(now - last_frame, longest_frame_ms) * @pace.factor
    }

    last_frame = now
    ms = owed_ms.floor().to_int_clamped(0, 10_000)
    owed_ms -= F64(ms)
    extra_ms = catch_up_ms / max(@replays_behind, 1)
    @evening.advance(ms, @settings)
    @evening.catch_up(ms + extra_ms)
  }
}
