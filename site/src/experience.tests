import ./family { Running }
import ./helpers { live_through }
import ./loss { Loss }
import ./settings { Settings, basic_plan, family_plan }

fn mood_at(activity: Activity, delay_ms: Int?, lost_of_1000: Int) -> Mood {
  steady_mood(activity, Reading {
    causes: [],
    wait_ms: 0,
    delay_ms,
    longer_queue: :up,
    loss: Loss { dropped: lost_of_1000, delivered: 1000 - lost_of_1000 },
  })
}

test "a call and a game get worse with delay, each at its own limits" {
  expect [149, 150, 399, 400].map(ms => mood_at(:call, ms, 0))
    == [:good, :strained, :strained, :bad]
  expect [99, 100, 249, 250].map(ms => mood_at(:game, ms, 0)) == [:good, :strained, :strained, :bad]
}

test "loss spoils a call that has no delay, or that nothing gets through to" {
  expect [29, 30, 99, 100].map(lost => mood_at(:call, 30, lost))
    == [:good, :strained, :strained, :bad]
  expect mood_at(:call, none, 500) == :bad and mood_at(:call, none, 0) == :starting
}

test "a film's poor opening isn't counted as trouble" {
  var household = Household(family_plan), words = List<Text>()
  for ms in 0..12_000 {
    household.tick(Running.of([:film]), Settings {})
    if ms % 100 != 0 { continue }
    word = experience_of(:film, true, household).word
    if words.last() != some(word) { words.push(word) }
  }

  expect words == ["Starting", "Sharp"]
}

test "a film whose line is choked runs dry, says that it's buffering, and the stop is measured" {
  var household = Household(basic_plan)
  live_through(edit household, 20s, [:film], Settings {})
  while experience_of(:film, true, household).word != "Buffering" {
    expect household.history.last(60_000).stalled_ms == 0 and household.ms < 120_000
    live_through(edit household, 250ms, Activity.all, Settings { queue_step: 6 })
  }

  expect household.flow(:film).player.buffered_ms() == 0
    and household.history.last(250).stalled_ms > 0
}

// The slowest plan, with so much of the backup in its largest queue that it takes over 2 seconds.
fn clogged(activities: [Activity], is_fair: Bool) -> Household {
  var household = Household(basic_plan)
  live_through(edit household, 40s, activities, Settings { queue_step: 6, is_fair })

  household
}

// Each change in a room's word, while everyone shares that queue with the backup.
fn words_beside_backup(edit household: Household, activity: Activity, ms: Int) -> List<Text> {
  var words = List<Text>()
  for _ in 0..ms / 250 {
    live_through(edit household, 250ms, [:backup, activity], Settings { queue_step: 6 })

    word = experience_of(activity, true, household).word
    if words.last() != some(word) { words.push(word) }
  }

  words
}

test "a film with no picture after 6 seconds is buffering, and isn't starting again when one comes" {
  var household = clogged([:backup], false)
  expect words_beside_backup(edit household, :film, 8000) == ["Starting", "Buffering"]
  expect household.flow(:film).player.played_ms == 0
  expect (household.history.last(10_000).stalled_ms - 2000).abs() <= 1
  expect words_beside_backup(edit household, :film, 8000)[..3]
    == ["Buffering", "Blurry", "Buffering"]
}

test "a game that's cut off by the end of fair turns is unplayable, and not starting" {
  var household = clogged([:backup, :game], true)
  expect words_beside_backup(edit household, :game, 4000) == ["Responsive", "Unplayable"]
}

test "a download whose first receipts are stuck for 2 seconds is stalled" {
  var household = clogged([:backup], false)
  live_through(edit household, 5s, [:backup], Settings { queue_step: 6 })

  expect words_beside_backup(edit household, :download, 4000)
    == ["Starting", "Stalled", "Downloading"]
}

type FetchMs = Int where 1 <= it <= 8000

test "however long its scenes take, a film starts only once, and a long blank screen is trouble" (
  fetches: [FetchMs; 4],
) {
  set_time_limit(120s)
  var player = Player(), asked = 0, due_ms = 0, has_started = false
  for ms in 1..=13_000 {
    if player.tick(ms < due_ms) is not none {
      due_ms = ms + fetches[asked % 4]
      asked += 1
    }

    mood = film_mood(player)
    if mood == :starting { expect not has_started and ms <= 12_000 } else { has_started = true }
    if player.showing() is none and (ms > 6000 or player.played_ms > 0) { expect mood == :bad }
  }
}
