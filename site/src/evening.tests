import ./history { Sample }
import ./settings { Direction, basic_plan }

type Moments = Int where 0 <= it <= 200
type Step = toggle(Activity) | pass(Moments) | catch_up(Moments) | compare

const fair = Settings { is_fair: true, queue_step: 1 }

fn play(steps: [Step], settings: Settings) -> Evening {
  var evening = Evening(basic_plan, Running.of([:call, :backup]))
  for step in steps {
    match step {
      :toggle(activity) => evening.toggle(activity)
      :pass(ms) => evening.advance(ms, settings)
      :catch_up(ms) => evening.catch_up(ms)
      :compare => evening.compare(fair)
    }
  }

  evening
}

fn outcome(household: Household) -> (List<Sample>, List<Int>) {
  lanes = Direction.all.flat_map(
    direction => household.link(direction).queue.lanes.map(lane => lane.offered)
  )
  (household.history.samples.map(sample => sample.value) + [household.history.open], lanes)
}

test "a replay is, to the packet, the evening that its settings would have given" (
  steps: List<Step>,
  settings: Settings,
) {
  set_time_limit(120s)
  var evening = play(steps, settings)
  evening.compare(fair)
  evening.catch_up(1_000_000)
  expect evening.replays.size == 1
  replayed = evening.replayed(fair) else panic("the replay has not caught up")
  expect outcome(replayed) == outcome(play(steps, fair).household)
}

test "a replay isn't offered for comparison until it has caught up" {
  var evening = play([:pass(200), :compare, :catch_up(199)], Settings {})
  expect evening.replayed(fair) is none
  evening.catch_up(1)
  expect evening.replayed(fair)?.ms == 200
  evening.stop_comparing(fair)
  expect evening.replayed(fair) is none
}

test "an activity that's started and stopped in the same moment never sends anything" {
  evening = play([:pass(5), :toggle(:sync), :toggle(:sync), :pass(200)], Settings {})
  expect evening.household.link(:up).queue.lane(:sync).offered == 0
}

test "replays that run side by side each keep to their own settings" {
  steps: List<Step> = [:pass(200), :toggle(:download), :pass(200), :toggle(:backup), :pass(200)]
  others = [Settings { queue_step: 0 }, Settings { cap_percent: 10 }, Settings { is_fair: true }]
  var evening = play(steps, Settings {})
  for settings in others {
    evening.compare(settings)
    evening.catch_up(150)
  }

  evening.catch_up(600)
  for settings in others {
    replayed = evening.replayed(settings) else panic("the replay has not caught up")
    expect outcome(replayed) == outcome(play(steps, settings).household)
    expect replayed.history.last(500).tallies != evening.household.history.last(500).tallies
  }
}
