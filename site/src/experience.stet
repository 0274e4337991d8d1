// What the figures feel like to the person who's on the call, in the game or watching the film.
import ./family { Activity }
import ./filling { Filling, filling_of, is_true_filling }
import ./history { Sample }
import ./household { Household }
import ./reading { Reading, reading_of }
import ./settings { Direction, Plan }
import ./traffic/film { Player, Quality }

// The rooms and the verdict describe this much of the recent past.
pub const recent_ms = 2000

pub type Mood = off | starting | good | strained | bad

pub fn Mood.is_troubled(self) -> Bool { self is :strained | :bad }

// A film is recovering while it plays out the poor scenes that it fetched before things got better.
pub data Experience {
  key activity: Activity,
  mood: Mood,
  word: Text,
  reading: Reading,
  // Who else is filling each direction.
  fillings: [Filling; 2],
  is_recovering: Bool = false,
}

// The round trips at which a call or a game gets worse.
data DelayLimits { strained_ms: Int, bad_ms: Int }

table delay_limits(activity: Activity) -> DelayLimits {
  :game => DelayLimits { strained_ms: 100, bad_ms: 250 }
  else  => DelayLimits { strained_ms: 150, bad_ms: 400 }
}

pub const noticeable_loss_percent = 3
const ruinous_loss_percent = 10

pub fn is_delayed(activity: Activity, reading: Reading) -> Bool {
  reading.delay_ms is some(ms) and ms >= delay_limits(activity).strained_ms
}

// Whether it was on for long enough to have had a round trip, and had none.
pub fn is_cut_off(activity: Activity, reading: Reading, sample: Sample) -> Bool {
  reading.delay_ms is none and sample.running_ms[Int(activity)] >= recent_ms
}

// Whether a call's or a game's mood owns up to its loss. It isn't good if 3% of its packets were
// dropped in either direction, and it's bad if 10% were.
pub spec fn owns_up_to_loss(mood: Mood, activity: Activity, sample: Sample) -> Bool {
  every direction: Direction {
    tally = sample.tally(direction, activity)
    packets = tally.dropped + tally.delivered
    tally.dropped <= 0
      or ((mood != :good or 100 * tally.dropped < 3 * packets)
        and (mood == :bad or 100 * tally.dropped < 10 * packets))
  }
}

pub fn steady_mood(activity: Activity, reading: Reading) -> Mood {
  if reading.loss.reaches(ruinous_loss_percent) { return :bad }
  delay_ms = reading.delay_ms else return :starting
  if delay_ms >= delay_limits(activity).bad_ms { return :bad }
  if is_delayed(activity, reading) or reading.loss.reaches(noticeable_loss_percent) {
    return :strained
  }

  :good
}

proof fn steady_mood_owns_up(activity: Activity, sample: Sample, plan: Plan) {
  claim owns_up_to_loss(steady_mood(activity, reading_of(activity, sample, plan)), activity, sample)
}

pub table picture_mood(showing: Quality?) -> Mood {
  some(:highest)             => :good
  some(:high) or some(:fair) => :strained
  else                       => :bad
}

fn film_mood(player: Player) -> Mood {
  if player.is_opening() { :starting } else { picture_mood(player.showing()) }
}

pub table word_for(activity: Activity, mood: Mood) -> Str {
  _                | :off      => "Off"
  _                | :starting => "Starting"
  :call            | :good     => "Clear"
  :call            | :strained => "Choppy"
  :call            | :bad      => "Breaking up"
  :game            | :good     => "Responsive"
  :game            | :strained => "Laggy"
  :game            | :bad      => "Unplayable"
  :film            | :good     => "Sharp"
  :film            | :strained => "Softer"
  :film            | :bad      => "Blurry"
  _                | :bad      => "Stalled"
  :sync or :backup | _         => "Uploading"
  :download        | _         => "Downloading"
}

// `is_running` comes from the diary, which hears of a start or a stop before the household does.
pub fn experience_of(activity: Activity, is_running: Bool, household: Household) -> Experience {
  claim result.activity == activity
  claim identical(
    result.reading,
    reading_of(activity, household.history.last(recent_ms), household.plan),
  )

  claim every direction: Direction {
    is_true_filling(
      result.fillings[Int(direction)],
      activity,
      direction,
      household.history.last(recent_ms),
      household.plan,
    )
  }

  // What has been going for the whole of the recent past isn't starting, however little gets
  // through.
  claim if activity != :film and household.flow(activity).is_running and result.mood == :starting {
    household.history.last(recent_ms).running_ms[Int(activity)] < recent_ms
  }

  claim if activity is :call | :game and is_running and household.flow(activity).is_running {
    owns_up_to_loss(result.mood, activity, household.history.last(recent_ms))
  }

  recent = household.history.last(recent_ms)
  reading = reading_of(activity, recent, household.plan)
  proof steady_mood_owns_up(activity, recent, household.plan)
  flow = household.flow(activity)
  mood: Mood = match activity {
    _ if not is_running => :off
    _ if not flow.is_running => :starting
    :film => film_mood(flow.player)
    _ if is_cut_off(activity, reading, recent) => :bad
    :call | :game => steady_mood(activity, reading)
    :sync | :backup | :download => if reading.delay_ms is none { :starting } else { :good }
  }

  is_stalled = mood == :bad and flow.player.is_stalled()
  Experience {
    activity,
    mood,
    word: if is_stalled { "Buffering" } else { word_for(activity, mood) },
    reading,
    fillings: [
      filling_of(activity, :up, recent, household.plan),
      filling_of(activity, :down, recent, household.plan),
    ],
    is_recovering: mood.is_troubled() and flow.player.is_fetching_its_best(),
  }
}
