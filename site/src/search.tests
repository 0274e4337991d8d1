import ./experience { experience_of }
import ./family { Activity }
import ./helpers { finish, opening }
import ./settings { basic_plan }

test "the settings in use are tried too, but not twice" {
  expect settings_to_try(Settings { cap_percent: 70, is_fair: true }).size == 30
  expect settings_to_try(Settings { cap_percent: 75 })[30..] == [Settings { cap_percent: 75 }]
}

test "in the opening, doing nothing scores just what happened" {
  set_time_limit(120s)
  found = finish(Search(opening(), Settings { queue_step: 0 }))
  expect found.until_ms == 20_000 and found.score_of(Settings {}) == found.happened
  expect found.happened.trouble_ms == [9250, 0, 0, 7750, 0, 0]
  expect found.score_of(Settings { queue_step: 0 }).trouble_ms == [1750, 0, 0, 1750, 0, 0]
}

test "there are no findings until the last setting's last millisecond" {
  var evening = Evening(basic_plan, Running.of([:call]))
  evening.advance(749, Settings {})
  var search = Search(evening, Settings {})
  for _ in 0..29 { search.advance(1000) }
  search.advance(499)
  expect search.findings() is none
  expect search.progress() == Progress { tried: 29, total: 30, percent: 99 }
  search.advance(1)
  expect search.findings()?.until_ms == 500
  search.advance(1000)
  expect search.progress() == Progress { tried: 30, total: 30, percent: 100 }
}

const troubled_words: List<Text> = [
  "Choppy", "Breaking up", "Laggy", "Unplayable", "Softer", "Blurry", "Buffering",
]

// A slow model: it lives through the evening, and reads the word in each room four times a second.
fn watched(plan: Plan, lived: [Running], settings: Settings) -> Score {
  var household = Household(plan), score = Score {}
  for quarter in lived.chunks(250) {
    if quarter.size < 250 { break }
    for running in quarter { household.tick(running, settings) }
    for activity in Activity.all {
      word = experience_of(activity, quarter[249].has(activity), household).word
      if quarter.any(running => running.has(activity)) { score.on_ms[Int(activity)] += 250 }
      if troubled_words.has(word) { score.trouble_ms[Int(activity)] += 250 }
    }

    sample = household.history.last(250)
    score.uploaded_bytes += sample.tally(:up, :sync).bytes + sample.tally(:up, :backup).bytes
    score.downloaded_bytes += sample.tally(:down, :download).bytes
  }

  score
}

type Pause = Int where 0 <= it <= 1500

test "each score is what the rooms would have said, whatever is switched after the press" (
  plan: Plan,
  switches: [(Activity, Pause); 4],
  current: Settings,
) {
  set_time_limit(240s)
  var evening = Evening(plan, Running.of([:call, :backup, :game, :film])), lived = List<Running>()
  for (activity, ms) in switches {
    lived.grow_by(ms, evening.running())
    evening.advance(ms, current)
    evening.toggle(activity)
  }

  search = Search(evening, current)
  evening.toggle(:sync)
  evening.advance(300, Settings {})
  found = finish(search, step_ms: 333)
  expect found.happened == watched(plan, lived, current)
    and found.score_of(current) == found.happened
  trial = found.trials[lived.size % 30]
  expect trial.score == watched(plan, lived, trial.settings)
}

test "in a crowded evening, every setting's score is what the rooms would have said" {
  set_time_limit(120s)
  var evening = Evening(basic_plan, Running.of(Activity.all))
  evening.advance(12_100, Settings {})
  found = finish(Search(evening, Settings {}))
  expect found.happened.trouble(:film) > 0
  for trial in found.trials {
    expect trial.score
      == watched(basic_plan, List.filled(12_100, evening.running()), trial.settings)
  }
}
