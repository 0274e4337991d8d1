// The page's state, and the clock that drives it.
import ./evening { Evening }
import ./experience { experience_of }
import ./family { Activity, Running }
import ./settings { Plan, Settings }

// A hidden tab gets no frames, so a longer gap than this isn't made up for.
const longest_frame_ms = 250.0

pub var evening = opening(:family)
pub var settings = Settings {}

pub live running = @evening.running()

pub live experiences =
  Activity.all.map(activity => experience_of(activity, @running.has(activity), @evening.household))

// The page opens on an evening that was going well until Sam's backup began.
fn opening(plan: Plan) -> Evening {
  var so_far = Evening(plan, Running.of([:call, :game, :film]))
  so_far.advance(12_000, Settings {})
  so_far.toggle(:backup)
  so_far.advance(8000, Settings {})
  so_far
}

pub fn toggle(activity: Activity) { @evening.toggle(activity) }

task keep_time {
  var last_frame = await Window.next_frame(), owed_ms = 0.0
  loop {
    now = await Window.next_frame()
    owed_ms += min(now - last_frame, longest_frame_ms)
    last_frame = now
    ms = owed_ms.floor().to_int_clamped(0, 10_000)
    owed_ms -= F64(ms)
    @evening.advance(ms, @settings)
  }
}
