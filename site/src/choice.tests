import ./evening { Evening }
import ./family { Running }
import ./helpers { finish, opening }
import ./search { Findings, Search }
import ./settings { basic_plan, family_plan }

const fair = Settings { is_fair: true }

fn searched(plan: Plan, activities: [Activity], ms: Size) -> Findings {
  var evening = Evening(plan, Running.of(activities))
  evening.advance(ms, Settings {})
  finish(Search(evening, Settings {}))
}

fn fate_of(settings: Settings, found: Findings) -> Fate? {
  at = try found.trials.find_where(trial => trial.settings == settings)
  choose(found.trials, found.plan, judged).fates[at]
}

// The data up and down, in tenths of a megabyte.
fn tenths(score: Score) -> (Int, Int) {
  ((score.uploaded_bytes + 50_000) / 100_000, (score.downloaded_bytes + 50_000) / 100_000)
}

test "fair turns alone are best for the opening, unless nothing is protected" {
  set_time_limit(120s)
  found = finish(Search(opening(), Settings {}))
  Choice { best, fates } = choose(found.trials, family_plan, judged)
  expect best.settings == fair and best.score.trouble_ms.sum() == 0
  expect tenths(best.score) == (39, 0) and tenths(found.happened) == (40, 0)
  expect judged.map(activity => fates.count(fate => fate == :too_much_trouble(activity)))
    == [11, 0, 0]
  expect fates.count(fate => fate == :too_little_data) == 12
    and fates.count(fate => fate == :best) == 1
  expect choose(found.trials, family_plan, []).best.settings == Settings {}
}

test "Maya's own sync calls for all three remedies, but only a slight cap" {
  set_time_limit(120s)
  found = searched(family_plan, [:call, :sync, :download], 60_000)
  best = choose(found.trials, family_plan, judged).best
  expect best.settings == Settings { queue_step: 1, cap_percent: 90, is_fair: true }
  expect best.score.trouble_ms.sum() == 0 and tenths(best.score) == (291, 3370)
  expect found.score_of(Settings {}).trouble(:call) == 59_500

  halved = found.score_of(Settings { cap_percent: 50 })
  expect halved.trouble(:call) == 0 and tenths(halved) == (187, 1873)
  expect fate_of(Settings { cap_percent: 50 }, found) == some(:too_little_data)
  expect found.score_of(Settings { ..fair, queue_step: 1 }).trouble(:call) == 1000
  expect fate_of(Settings { ..fair, queue_step: 1 }, found) == some(:more_trouble)
}

test "on a crowded line, protecting the film takes a lower cap" {
  set_time_limit(120s)
  found = searched(basic_plan, Activity.all, 60_000)
  best = choose(found.trials, basic_plan, judged).best
  expect best.settings == Settings { ..fair, cap_percent: 30 }
  expect best.score.trouble_ms == [0, 0, 0, 0, 0, 6000] and tenths(best.score) == (67, 562)

  faster = choose(found.trials, basic_plan, [:call, :game]).best
  expect faster.settings == Settings { ..fair, cap_percent: 50 }
  expect faster.score.trouble_ms == [0, 0, 0, 0, 0, 26_000] and tenths(faster.score) == (112, 909)
}

// Everything is on for 100 seconds, so 2% is 2,000 ms.
fn made_up(
  settings: Settings,
  call: Int = 0,
  game: Int = 0,
  film: Int = 0,
  up: Int = 0,
  down: Int = 0,
) -> Trial {
  score = Score {
    on_ms: [100_000; 6],
    trouble_ms: [call, 0, 0, game, 0, film],
    uploaded_bytes: up,
    downloaded_bytes: down,
  }

  Trial { settings, score }
}

// The order of the ticks doesn't matter.
fn fates_of(trials: [Trial]) -> List<Fate> {
  choose(trials, family_plan, [:film, :game, :call]).fates
}

test "just 2% more trouble is kept, and so is just 98% of the data" {
  calm = made_up(fair, up: 1000)
  expect fates_of([calm, made_up(Settings {}, call: 2000, up: 2000)]) == [:too_little_data, :best]
  expect fates_of([calm, made_up(Settings {}, call: 2250, up: 2000)])
    == [:best, :too_much_trouble(:call)]

  // On this plan, a byte going up is as large a share as ten coming down.
  expect fates_of([calm, made_up(Settings {}, down: 9800)]) == [:more_remedies, :best]
  expect fates_of([calm, made_up(Settings {}, down: 9799)]) == [:best, :too_little_data]
}

test "the call comes first, and the game and the film are judged among the settings left" {
  trials = [
    made_up(Settings {}, call: 3000),
    made_up(fair, game: 53_000),
    made_up(Settings { queue_step: 1 }, game: 50_000, film: 93_000),
    made_up(Settings { queue_step: 3 }, game: 52_000, film: 90_000),
  ]
  expect fates_of(trials)
    == [:too_much_trouble(:call), :too_much_trouble(:game), :too_much_trouble(:film), :best]
}

test "a tie goes to the fewest remedies, then the longer queue, then the higher cap" {
  tied = [
    Settings { queue_step: 6, is_fair: true },
    Settings { queue_step: 3 },
    Settings { cap_percent: 70 },
    Settings { cap_percent: 90 },
  ]
  expect fates_of(tied.map(settings => made_up(settings)))
    == [:more_remedies, :shorter_queue, :lower_cap, :best]
  expect fates_of([made_up(tied[3]), made_up(fair)]) == [:lower_cap, :best]
}
