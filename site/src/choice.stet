// Narrows the settings that were tried down to the best one, and says what ruled out each other.
import ./family { Activity, judged }
import ./score { Score }
import ./search { Trial }
import ./settings { Plan, Settings, largest_queue_step, uncapped }

// The last four are for settings that reached the last step.
pub type Fate =
  | best
  | too_much_trouble(Activity)
  | too_little_data
  | more_trouble
  | more_remedies
  | shorter_queue
  | lower_cap

// There's a fate for each trial, in the same order.
pub data Choice { best: Trial, fates: List<Fate> }

pub fn choose(trials: [Trial], plan: Plan, protected: [Activity]) -> Choice {
  require not trials.is_empty()
  spec past_call = spared(:call, trials, protected)
  spec past_game = spared(:game, past_call, protected)
  spec past_film = spared(:film, past_game, protected)
  spec past_data = nearly_fastest(past_film, plan)
  claim past_data.has(result.best)
  claim every other in past_data { not beats(other, result.best, protected) }

  // Whatever else is gained, a protected call never pays more than 2% of its time for it.
  claim if protected.has(:call) {
    every other in trials {
      50 * (result.best.score.trouble(:call) - other.score.trouble(:call))
        <= result.best.score.time_on(:call)
    }
  }

  after_call = keep_gentlest(:call, trials, protected)
  after_game = keep_gentlest(:game, after_call, protected)
  after_film = keep_gentlest(:film, after_game, protected)
  finalists = keep_fastest(after_film, plan)
  best = top_ranked(finalists, protected)
  fates = trials.map(trial => match trial {
    _ if not after_call.has(trial) => Fate.too_much_trouble(:call)
    _ if not after_game.has(trial) => :too_much_trouble(:game)
    _ if not after_film.has(trial) => :too_much_trouble(:film)
    _ if not finalists.has(trial) => :too_little_data
    else => final_fate(rank(trial, protected), rank(best, protected))
  })

  Choice { best, fates }
}

// The three steps, as they're worded for the family.
spec fn spared(activity: Activity, left: [Trial], protected: [Activity]) -> [Trial] {
  left.filter(
    trial => not protected.has(activity) or every other in left {
      100 * (trial.score.trouble(activity) - other.score.trouble(activity))
        <= 2 * trial.score.time_on(activity)
    }
  )
}

spec fn nearly_fastest(left: [Trial], plan: Plan) -> [Trial] {
  left.filter(trial => every other in left {
    100 * shares(trial, plan) >= 98 * shares(other, plan)
  })
}

spec fn beats(one: Trial, other: Trial, protected: [Activity]) -> Bool {
  if suffered(one, protected) != suffered(other, protected) {
    suffered(one, protected) < suffered(other, protected)
  } else if remedies(one.settings) != remedies(other.settings) {
    remedies(one.settings) < remedies(other.settings)
  } else if one.settings.queue_step != other.settings.queue_step {
    one.settings.queue_step > other.settings.queue_step
  } else {
    one.settings.cap_percent > other.settings.cap_percent
  }
}

// The numerator of the two shares' sum. Its denominator is the same for every trial.
spec fn shares(trial: Trial, plan: Plan) -> Int {
  trial.score.uploaded_bytes * plan.down_tenths + trial.score.downloaded_bytes * plan.up_tenths
}

spec fn suffered(trial: Trial, protected: [Activity]) -> Int {
  (if protected.has(:call) { trial.score.trouble(:call) } else { 0 })
    + (if protected.has(:game) { trial.score.trouble(:game) } else { 0 })
    + (if protected.has(:film) { trial.score.trouble(:film) } else { 0 })
}

spec fn remedies(settings: Settings) -> Int {
  Int(settings.queue_kilobytes() != 512) + Int(settings.cap_percent != 100) + Int(settings.is_fair)
}

fn keep_gentlest(activity: Activity, left: [Trial], protected: [Activity]) -> List<Trial> {
  claim result == spared(activity, left, protected)

  if not protected.has(activity) { return left }
  gentlest = left.min_by(trial => trial.score.trouble(activity)) else return []
  least = gentlest.score.trouble(activity)
  left.filter(
    trial => 50 * (trial.score.trouble(activity) - least) <= trial.score.time_on(activity)
  )
}

fn keep_fastest(left: [Trial], plan: Plan) -> List<Trial> {
  claim result == nearly_fastest(left, plan)

  fastest = left.max_by(trial => line_used(trial.score, plan)) else return []
  most = line_used(fastest.score, plan)
  left.filter(trial => 50 * line_used(trial.score, plan) >= 49 * most)
}

// This is in proportion to the sum of each direction's share of its capacity, with nothing rounded.
fn line_used(score: Score, plan: Plan) -> Int {
  score.uploaded_bytes * plan.tenths(:down) + score.downloaded_bytes * plan.tenths(:up)
}

fn top_ranked(finalists: [Trial], protected: [Activity]) -> Trial {
  claim finalists.has(result)
  claim every other in finalists { not beats(other, result, protected) }

  finalists.min_by(trial => rank(trial, protected)) else panic("each step keeps a setting")
}

// In the last step, ranks are compared a field at a time, in this order, and the least wins.
data Rank {
  trouble_ms: Int,
  remedies_changed: Int,
  steps_below_longest_queue: Int,
  percent_below_uncapped: Int,
}

Rank is Ordered

fn rank(trial: Trial, protected: [Activity]) -> Rank {
  (settings, defaults) = (trial.settings, Settings {})
  trouble_ms =
    judged.sum(activity => if protected.has(activity) { trial.score.trouble(activity) } else { 0 })
  remedies_changed = Int(settings.queue_step != defaults.queue_step)
    + Int(settings.cap_percent != defaults.cap_percent)
    + Int(settings.is_fair != defaults.is_fair)
  Rank {
    trouble_ms,
    remedies_changed,
    steps_below_longest_queue: largest_queue_step - settings.queue_step,
    percent_below_uncapped: uncapped - settings.cap_percent,
  }
}

fn final_fate(own: Rank, best: Rank) -> Fate {
  if own.trouble_ms != best.trouble_ms { return :more_trouble }
  if own.remedies_changed != best.remedies_changed { return :more_remedies }
  if own.steps_below_longest_queue != best.steps_below_longest_queue { return :shorter_queue }
  if own.percent_below_uncapped != best.percent_below_uncapped { :lower_cap } else { :best }
}
