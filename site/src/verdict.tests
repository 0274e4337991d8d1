import ./experience { Mood, experience_of }
import ./family { Running }
import ./helpers { downward, felt, live_through, three_plans, upward }
import ./household { Household }
import ./loss { Loss }
import ./settings { Plan, Settings, family_plan }
import ./suggestion { suggest }

fn named(experience: Experience) -> List<Activity> {
  some(:held_up(causes)) = trouble_of(experience) else return []
  causes.map(cause => cause.activity)
}

test "the worst of the others is named, with any that cost half as much, and never the victim" {
  expect named(felt(:call, :bad, [(:call, 300), (:backup, 200), (:sync, 100), (:game, 99)]))
    == [:sync, :backup]
  expect trouble_of(felt(:call, :bad, [(:call, 500)])) == :held_up([])
}

test "nobody is blamed for a short wait" {
  loss = Loss { dropped: 4, delivered: 96 }
  expect trouble_of(felt(:call, :strained, [(:backup, 15)], loss)) == :losing_packets(upward)
  expect trouble_of(felt(:film, :strained, [(:film, 30), (:download, 19)]))
    == :short_of_speed(downward)
  expect named(felt(:film, :strained, [(:film, 60), (:download, 20)])) == [:download]
}

test "nobody is blamed for less than a quarter of a film's wait, but their shares count together" {
  expect trouble_of(felt(:film, :strained, [(:film, 61), (:download, 20)]))
    == :short_of_speed(downward)
  expect named(felt(:film, :strained, [(:film, 300), (:backup, 50), (:download, 50)]))
    == [:backup, :download]
}

test "the victim's own packets are told of once they're over half of its wait" {
  expect own_wait_ms(felt(:game, :bad, [(:game, 301), (:backup, 200), (:film, 100)])) == 301
  expect own_wait_ms(felt(:game, :bad, [(:game, 300), (:backup, 200), (:film, 100)])) is none
  expect own_wait_ms(felt(:game, :bad, [(:backup, 300)])) is none
}

expect is_too_slow_for_4k(150) and not is_too_slow_for_4k(151)

test "loss coming down is put down to those who fill the way down" {
  loss = Loss { direction: :down, dropped: 4, delivered: 96 }
  expect trouble_of(felt(:call, :strained, [], loss)) == :losing_packets(downward)
}

test "the call's trouble is told before the game's, and a calm house has none" {
  (call, game) = (felt(:call, :strained, [(:backup, 300)]), felt(:game, :bad, [(:backup, 300)]))
  expect verdict_on([game, call]) is :troubled(victim, _) and victim.activity == :call
  expect verdict_on([felt(:call, :good, []), felt(:game, :off, [])]) == :smooth
  expect verdict_on([felt(:call, :off, [])]) == :quiet
}

test "a call with no round trip gets no verdict or suggestion, but doesn't hide the game's trouble" {
  var call = felt(:call, each(Mood.starting, :bad), [])
  call.reading.delay_ms = none
  expect verdict_on([call, felt(:game, :good, [])]) == :too_soon
  expect suggest(:too_soon, Running.of([:call, :game]), Settings {}, family_plan) is none
  game = felt(:game, :bad, [(:backup, 300)])
  expect verdict_on([call, game]) is :troubled(victim, _) and victim.activity == :game
}

test "a film that's only playing out its old, poor scenes blames nobody and asks for no remedy" {
  var household = Household(family_plan)
  running = Running.of([:film, :download])
  while household.flow(:film).player.showing() is not some(:fair) or household.ms < 8000 {
    household.tick(Running.of([:film, :backup, :download]), Settings { queue_step: 6 })
  }

  expect verdict_on([experience_of(:film, true, household)]) is :troubled(_, :held_up(_))
  while household.flow(:film).player.newest() is not some(:highest) {
    household.tick(running, Settings { is_fair: true })
  }

  verdict = verdict_on([experience_of(:film, true, household)])
  expect verdict is :troubled(_, :recovering)
    and suggest(verdict, running, Settings {}, family_plan) is none
}

// Counts the scenes below 4K that were on their way while the film was said to be recovering. Each
// takes a round trip or more, so one that has just come had been asked for 20 ms ago.
fn false_recoveries(plan: Plan, rival: Activity, settings: Settings) -> Int {
  var household = Household(plan), count = 0
  while household.ms < 40_000 {
    verdict = verdict_on([experience_of(:film, true, household)])
    buffered_ms = household.flow(:film).player.buffered_ms()
    live_through(edit household, 20ms, [:film, rival], settings)
    player = household.flow(:film).player
    is_worse = player.buffered_ms() > buffered_ms and player.newest() != some(:highest)
    count += Int(is_worse and verdict is :troubled(_, :recovering))
  }

  count
}

test "a film that a download has pushed back below 4K isn't said to be fetching 4K again" {
  expect false_recoveries(family_plan, :download, Settings {}) == 0
}

test "whatever it's up against, a film is recovering only while the scene on its way is in 4K" {
  set_time_limit(120s)
  settings = Settings { queue_step: each(2, 5), is_fair: each(false, true) }
  expect false_recoveries(each(three_plans), each(Activity.backup, :download), settings) == 0
}
