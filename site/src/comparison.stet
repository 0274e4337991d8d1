// How the same evening goes under each of several settings.
import fields
import ./evening { Evening }
import ./experience { Mood, is_cut_off, owns_up_to_loss, picture_mood, steady_mood }
import ./family { Activity }
import ./history { Sample }
import ./household { Household }
import ./reading { Reading, reading_of }
import ./settings { Direction, Plan, Settings, gentle_cap, short_queue }
import ./speed { delivered_megabits_if_on }
import ./traffic/film { Quality }

pub const compared_ms = 10_000

// Each replay is a whole household to simulate, so there's a limit to how many can be added.
pub const most_own_settings = 3

pub data Preset { name: Text, settings: Settings }

pub const presets: List<Preset> = [
  Preset { name: "Do nothing", settings: Settings {} },
  Preset { name: "Short queue", settings: Settings { queue_step: short_queue } },
  Preset { name: "Cap transfers", settings: Settings { cap_percent: gentle_cap } },
  Preset { name: "Fair turns", settings: Settings { is_fair: true } },
  Preset {
    name: "All three",
    settings: Settings { queue_step: short_queue, cap_percent: gentle_cap, is_fair: true },
  },
]

pub type Origin = actual | preset | own

// How a call or a game went. One that's running can have no round trip.
pub data RoundTrips { delay_ms: Int? = none, lost_percent: F64 = 0.0, mood: Mood = :off }

// A figure is none, and a mood is off, if its activity wasn't running or the replay is still
// catching up.
pub data Outcome {
  name: Text,
  origin: Origin,
  settings: Settings,
  replayed_percent: Int = 100,
  call: RoundTrips = RoundTrips {},
  game: RoundTrips = RoundTrips {},
  film: Quality? = none,
  film_stalled_ms: Int = 0,
  film_mood: Mood = :off,
  upload_megabits: F64? = none,
  download_megabits: F64? = none,
}

pub Outcome is fields.Fields

// The real evening comes first, and then each replay.
pub fn outcomes(evening: Evening, current: Settings) -> List<Outcome> {
  claim result.size == evening.replays.size + 1
  claim result[0].origin == :actual and is_measured_on(evening.household, result[0])
  claim every i, replay in evening.replays { is_row_for(replay.settings, evening, result[i + 1]) }

  actual = Outcome { name: "What happened", origin: :actual, settings: current }
  var rows: List<Outcome> = [measured(actual, evening.household)]
  for replay in evening.replays {
    row = match presets.first_where(preset => preset.settings == replay.settings) {
      some(preset) => Outcome { name: preset.name, origin: :preset, settings: replay.settings }
      none => Outcome { name: "Your own", origin: :own, settings: replay.settings }
    }

    rows.push(match evening.replayed(replay.settings) {
      some(household) => measured(row, household)
      none => Outcome { ..row, replayed_percent: replay.household.ms * 100 / evening.household.ms }
    })
  }

  rows
}

spec fn is_measured_on(household: Household, row: Outcome) -> Bool {
  identical(
    row,
    measured(Outcome { name: row.name, origin: row.origin, settings: row.settings }, household),
  )
}

// A row's figures come from the replay that had the row's own settings. It has none until that has
// caught up.
spec fn is_row_for(settings: Settings, evening: Evening, row: Outcome) -> Bool {
  row.settings == settings and match evening.replayed(settings) {
    some(household) => is_measured_on(household, row)
    none => identical(row, Outcome {
      name: row.name,
      origin: row.origin,
      settings,
      replayed_percent: row.replayed_percent,
    })
  }
}

fn measured(row: Outcome, household: Household) -> Outcome {
  with_figures(row, household.history.last(compared_ms), household.plan)
}

// Whether a call's or a game's cell is off just when there's nothing to tell, and otherwise owns up
// to its loss. With no round trip, it's bad just when it's losing 10% or was on for 2 seconds.
spec fn is_true_cell(cell: RoundTrips, activity: Activity, sample: Sample) -> Bool {
  RoundTrips { delay_ms, mood, .. } = cell
  on_ms = sample.running_ms[Int(activity)]
  is_losing = any direction: Direction {
    tally = sample.tally(direction, activity)
    tally.dropped > 0 and 100 * tally.dropped >= 10 * (tally.dropped + tally.delivered)
  }

  (mood == :off) == (on_ms == 0 and delay_ms is none)
    and if mood != :off {
      owns_up_to_loss(mood, activity, sample)
        and if delay_ms is none {
          mood == if is_losing or on_ms >= 2000 { :bad } else { :starting }
        }
    }
}

fn with_figures(row: Outcome, sample: Sample, plan: Plan) -> Outcome {
  claim is_true_cell(result.call, :call, sample)
  claim is_true_cell(result.game, :game, sample)

  film = usual_quality(sample)
  Outcome {
    ..row,
    call: round_trips_of(:call, sample, plan),
    game: round_trips_of(:game, sample, plan),
    film,
    film_stalled_ms: sample.stalled_ms,
    film_mood: usual_film_mood(film, sample),
    upload_megabits: speed_of([:sync, :backup], :up, sample),
    download_megabits: speed_of([:download], :down, sample),
  }
}

fn round_trips_of(activity: Activity, sample: Sample, plan: Plan) -> RoundTrips {
  reading = reading_of(activity, sample, plan)
  RoundTrips {
    delay_ms: reading.delay_ms,
    lost_percent: reading.loss.percent(),
    mood: cell_mood(activity, reading, sample),
  }
}

fn cell_mood(activity: Activity, reading: Reading, sample: Sample) -> Mood {
  if reading.delay_ms is none and sample.running_ms[Int(activity)] == 0 { return :off }
  if is_cut_off(activity, reading, sample) { :bad } else { steady_mood(activity, reading) }
}

fn usual_film_mood(quality: Quality?, sample: Sample) -> Mood {
  if sample.stalled_ms > 0 { return :bad }
  if quality is not none { return picture_mood(quality) }
  if sample.opening_ms > 0 { :starting } else { :off }
}

// The quality that was shown for longest, once the film's opening was over.
fn usual_quality(sample: Sample) -> Quality? {
  shown = Quality.all.filter(quality => sample.showing_ms[Int(quality)] > 0)
  try shown.max_by(quality => sample.showing_ms[Int(quality)])
}

fn speed_of(activities: [Activity], direction: Direction, sample: Sample) -> F64? {
  speeds = activities.filter_map(activity => delivered_megabits_if_on(activity, direction, sample))
  if speeds.is_empty() { none } else { speeds.sum() }
}
