import ./helpers { live_through }
import ./history { Sample }
import ./settings { CapPercent, QueueStep, basic_plan, family_plan }

type Quarters = Int where 1 <= it <= 3
data Spell { activities: [Bool; activity_count], settings: Settings, quarter_seconds: Quarters }

// The last 20 of 30 seconds.
fn settled(activities: [Activity], settings: Settings) -> Sample {
  var home = Household(family_plan)
  live_through(edit home, 30s, activities, settings)
  home.history.last(20_000)
}

fn upload_wait_ms(sample: Sample, activity: Activity) -> Int {
  tally = sample.tally(:up, activity)
  tally.blame.total() / tally.delivered / 5000
}

fn kilobits(sample: Sample, direction: Direction, activity: Activity) -> Int {
  sample.tally(direction, activity).bytes * 8 / sample.ms
}

test "a call alone sends a megabit each way, and never waits" {
  sample = settled([:call], Settings {})
  expect kilobits(sample, :up, :call) == 1000 and kilobits(sample, :down, :call) == 1000
  expect sample.tally(:up, :call).blame.total() == 0
}

// A full queue of 512 kB takes 819 ms to drain at 5 Mbit/s, and one of 32 kB takes 51 ms.
test "one upload keeps the queue nearly full, whatever its size" {
  expect 570 < upload_wait_ms(settled([:call, :backup], Settings {}), :call) <= 819
  expect 25 < upload_wait_ms(settled([:call, :backup], Settings { queue_step: 1 }), :call) <= 51
}

test "fair turns rescue the call from another device's upload, which keeps its speed" {
  sample = settled([:call, :backup], Settings { is_fair: true })
  expect upload_wait_ms(sample, :call) <= 2 and sample.tally(:up, :call).dropped == 0
  expect 3990 <= kilobits(sample, :up, :backup) <= 4010
}

test "fair turns don't rescue the call from its own laptop's upload" {
  expect upload_wait_ms(settled([:call, :sync], Settings { is_fair: true }), :call) > 570
}

test "the transfers in each direction share its cap, and leave the queue empty" {
  sample = settled([:call, :sync, :backup, :download], Settings { cap_percent: 60 })
  expect 1490 <= kilobits(sample, :up, :sync) <= 1500
  expect 1490 <= kilobits(sample, :up, :backup) <= 1500
  expect 29_900 <= kilobits(sample, :down, :download) <= 30_010
  expect upload_wait_ms(sample, :call) <= 5
}

test "an upload holds up a film's receipts, so that the film loses quality" {
  var home = Household(family_plan)
  live_through(edit home, 30s, [:film], Settings {})
  expect home.history.last(20_000).showing_ms == [0, 0, 0, 0, 20_000]
  live_through(edit home, 40s, [:film, :backup], Settings {})
  expect home.history.last(20_000).showing_ms[4] < 15_000
}

test "a transfer that's stopped and started again gets back to full speed" {
  var home = Household(family_plan)
  for time in [2s, 5s, 1s] {
    live_through(edit home, time, [:backup], Settings { queue_step: 0 })
    live_through(edit home, 1s, [], Settings {})
  }

  live_through(edit home, 5s, [:backup], Settings {})
  expect kilobits(home.history.last(2000), :up, :backup) >= 4990
}

test "a backup that was off for a minute is back at full speed within two seconds" {
  var home = Household(family_plan)
  live_through(edit home, 9s, [:backup], Settings {})
  live_through(edit home, 60s, [], Settings {})
  live_through(edit home, 2s, [:backup], Settings {})
  expect kilobits(home.history.last(1000), :up, :backup) >= 4990
}

test "whatever the family does, every packet ends up in the history, and the queues empty" (
  plan: Plan,
  spells: [Spell; 3],
) {
  set_time_limit(120s)
  var home = Household(plan)
  for spell in spells {
    activities = Activity.all.filter(activity => spell.activities[Int(activity)])
    live_through(edit home, 250ms * spell.quarter_seconds, activities, spell.settings)
  }

  expect_all_tallied(edit home)
}

test "packets that wait behind a whole megabyte end up in the history too" {
  var home = Household(family_plan)
  live_through(edit home, 20s, [:call, :sync, :backup], Settings { queue_step: 6 })
  expect home.history.samples.any(
    sample => sample.tally(:up, :call).blame.total()
      > 8_000_000 * sample.tally(:up, :call).delivered
  )
  expect_all_tallied(edit home)
}

// Lets the queues empty, and then checks the history against the lanes and the line's capacity.
fn expect_all_tallied(edit home: Household) {
  live_through(edit home, 3s, [], Settings { queue_step: 6 })
  total = home.history.last(60_000)
  for direction in Direction.all {
    for activity in Activity.all {
      (lane, tally) = (home.link(direction).queue.lane(activity), total.tally(direction, activity))
      expect lane.on_its_way() == 0 and lane.offered == tally.delivered + tally.dropped
      expect tally.bytes * 8 == lane.sent_bits
    }

    // A packet counts when it arrives, so a sample can have all but a bit of one from before it.
    for sample in home.history.samples {
      bytes = Activity.all.sum(activity => sample.tally(direction, activity).bytes)
      expect bytes < home.plan.tenths(direction) * 100_000 / 8 / 4 + 1500
    }
  }
}

test "with everything on, no setting starves any activity for good" {
  set_time_limit(120s)
  settings = Settings {
    queue_step: each(0, 6),
    cap_percent: each(10, 100),
    is_fair: each(false, true),
  }

  var home = Household(basic_plan)
  live_through(edit home, 40s, Activity.all, settings)
  sample = home.history.last(10_000)
  for activity in Activity.all {
    for direction in Direction.all { expect sample.tally(direction, activity).delivered > 0 }
  }
}

test "a transfer that's alone in its direction has the whole cap" {
  sample = settled([:backup], Settings { cap_percent: 60 })
  expect 2990 <= kilobits(sample, :up, :backup) <= 3000
}

type Capped = CapPercent where it < 100

// Runs a transfer by itself for 2 seconds, by when it has been at its cap for over a second.
fn expect_whole_cap(plan: Plan, transfer: Activity, settings: Settings) {
  var home = Household(plan)
  live_through(edit home, 2s, [transfer], settings)
  for direction in Direction.all {
    expect home.link(direction).queue.lane(transfer).dropped == 0
  }

  // The cap is rounded down by up to 8 kbit/s, and a packet more or less in the second is 12.
  way: Direction = if transfer == :download { :down } else { :up }
  cap_kilobits = plan.tenths(way) * settings.cap_percent
  expect cap_kilobits - 20 <= kilobits(home.history.last(1000), way, transfer) <= cap_kilobits + 12
}

test "on any line and with any queue, a lone transfer gets its cap and loses no packet" (
  plan: Plan,
  queue_step: QueueStep,
  cap_percent: Capped,
  is_fair: Bool,
) {
  set_time_limit(120s)
  settings = Settings { queue_step, cap_percent, is_fair }
  for transfer in [Activity.sync, :backup, :download] { expect_whole_cap(plan, transfer, settings) }
}

// Drawn values seldom bring a fast line, the shortest queue and a high cap together.
test "so does a download on each fast line, with the shortest queue" {
  set_time_limit(120s)
  settings = Settings { queue_step: 0, cap_percent: each(70, 95) }
  for down_tenths in 1000..=2000 by 25 {
    expect_whole_cap(Plan { down_tenths, up_tenths: 10 }, :download, settings)
  }
}
