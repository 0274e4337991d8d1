import ./evening { Evening }
import ./experience { experience_of }
import ./helpers { live_through, three_plans }
import ./history { Sample }
import ./ledger { accounts }
import ./reading { reading_of }
import ./settings { CapPercent, QueueStep, basic_plan, family_plan }

type Quarters = Int where 1 <= it <= 3
data Spell { activities: [Bool; activity_count], settings: Settings, quarter_seconds: Quarters }

// The last 20 of 30 seconds.
fn settled(activities: [Activity], settings: Settings) -> Sample {
  var home = Household(family_plan)
  live_through(edit home, 30s, activities, settings)
  home.history.last(20_000)
}

fn upload_wait_ms(sample: Sample, activity: Activity) -> Int {
  tally = sample.tally(:up, activity)
  tally.blame.total() / tally.delivered / 5000
}

fn kilobits(sample: Sample, direction: Direction, activity: Activity) -> Int {
  sample.tally(direction, activity).bytes * 8 / sample.ms
}

test "a call alone sends a megabit each way, and never waits" {
  sample = settled([:call], Settings {})
  expect kilobits(sample, :up, :call) == 1000 and kilobits(sample, :down, :call) == 1000
  expect sample.tally(:up, :call).blame.total() == 0
}

// A full queue of 512 kB takes 819 ms to drain at 5 Mbit/s, and one of 32 kB takes 51 ms.
test "one upload keeps the queue nearly full, whatever its size" {
  expect 570 < upload_wait_ms(settled([:call, :backup], Settings {}), :call) <= 819
  expect 25 < upload_wait_ms(settled([:call, :backup], Settings { queue_step: 1 }), :call) <= 51
}

test "fair turns rescue the call from another device's upload, which keeps its speed" {
  sample = settled([:call, :backup], Settings { is_fair: true })
  expect upload_wait_ms(sample, :call) <= 2 and sample.tally(:up, :call).dropped == 0
  expect 3990 <= kilobits(sample, :up, :backup) <= 4010
}

test "fair turns don't rescue the call from its own laptop's upload" {
  expect upload_wait_ms(settled([:call, :sync], Settings { is_fair: true }), :call) > 570
}

test "the transfers in each direction share its cap, and leave the queue empty" {
  sample = settled([:call, :sync, :backup, :download], Settings { cap_percent: 60 })
  expect 1490 <= kilobits(sample, :up, :sync) <= 1500
  expect 1490 <= kilobits(sample, :up, :backup) <= 1500
  expect 29_900 <= kilobits(sample, :down, :download) <= 30_010
  expect upload_wait_ms(sample, :call) <= 5
}

test "an upload holds up a film's receipts, so that the film loses quality" {
  var home = Household(family_plan)
  live_through(edit home, 30s, [:film], Settings {})
  expect home.history.last(20_000).showing_ms == [0, 0, 0, 0, 20_000]
  live_through(edit home, 40s, [:film, :backup], Settings {})
  expect home.history.last(20_000).showing_ms[4] < 15_000
}

test "a transfer that's stopped and started again gets back to full speed" {
  var home = Household(family_plan)
  for time in [2s, 5s, 1s] {
    live_through(edit home, time, [:backup], Settings { queue_step: 0 })
    live_through(edit home, 1s, [], Settings {})
  }

  live_through(edit home, 5s, [:backup], Settings {})
  expect kilobits(home.history.last(2000), :up, :backup) >= 4990
}

test "a backup that was off for a minute is back at full speed within two seconds" {
  var home = Household(family_plan)
  live_through(edit home, 9s, [:backup], Settings {})
  live_through(edit home, 60s, [], Settings {})
  live_through(edit home, 2s, [:backup], Settings {})
  expect kilobits(home.history.last(1000), :up, :backup) >= 4990
}

test "whatever the family does, every packet ends up in the history, and the queues empty" (
  plan: Plan,
  spells: [Spell; 3],
) {
  set_time_limit(120s)
  var home = Household(plan)
  for spell in spells {
    activities = Activity.all.filter(activity => spell.activities[Int(activity)])
    live_through(edit home, 250ms * spell.quarter_seconds, activities, spell.settings)
  }

  expect_all_tallied(edit home)
}

test "packets that wait behind a whole megabyte end up in the history too" {
  var home = Household(family_plan)
  live_through(edit home, 20s, [:call, :sync, :backup], Settings { queue_step: 6 })
  expect home.history.samples.any(
    sample => sample.tally(:up, :call).blame.total()
      > 8_000_000 * sample.tally(:up, :call).delivered
  )
  expect_all_tallied(edit home)
}

// Lets the queues empty, and then checks the history against the lanes and the line's capacity.
fn expect_all_tallied(edit home: Household) {
  live_through(edit home, 3s, [], Settings { queue_step: 6 })
  total = home.history.last(60_000)
  for direction in Direction.all {
    for activity in Activity.all {
      (lane, tally) = (home.link(direction).queue.lane(activity), total.tally(direction, activity))
      expect lane.on_its_way() == 0 and lane.offered == tally.delivered + tally.dropped
      expect tally.bytes * 8 == lane.sent_bits
    }

    // A packet counts when it arrives, so a sample can have all but a bit of one from before it.
    for sample in home.history.samples {
      bytes = Activity.all.sum(activity => sample.tally(direction, activity).bytes)
      expect bytes < home.plan.tenths(direction) * 100_000 / 8 / 4 + 1500
    }
  }
}

test "with everything on, no setting starves any activity for good" {
  set_time_limit(120s)
  settings = Settings {
    queue_step: each(0, 6),
    cap_percent: each(10, 100),
    is_fair: each(false, true),
  }

  var home = Household(basic_plan)
  live_through(edit home, 40s, Activity.all, settings)
  sample = home.history.last(10_000)
  for activity in Activity.all {
    for direction in Direction.all { expect sample.tally(direction, activity).delivered > 0 }
  }
}

test "a transfer that's alone in its direction has the whole cap" {
  sample = settled([:backup], Settings { cap_percent: 60 })
  expect 2990 <= kilobits(sample, :up, :backup) <= 3000
}

type Capped = CapPercent where it < 100

// Runs a transfer by itself for 2 seconds, by when it has been at its cap for over a second.
fn expect_whole_cap(plan: Plan, transfer: Activity, settings: Settings) {
  var home = Household(plan)
  live_through(edit home, 2s, [transfer], settings)
  for direction in Direction.all {
    expect home.link(direction).queue.lane(transfer).dropped == 0
  }

  // The cap is rounded down by up to 8 kbit/s, and a packet more or less in the second is 12.
  way: Direction = if transfer == :download { :down } else { :up }
  cap_kilobits = plan.tenths(way) * settings.cap_percent
  expect cap_kilobits - 20 <= kilobits(home.history.last(1000), way, transfer) <= cap_kilobits + 12
}

test "on any line and with any queue, a lone transfer gets its cap and loses no packet" (
  plan: Plan,
  queue_step: QueueStep,
  cap_percent: Capped,
  is_fair: Bool,
) {
  set_time_limit(120s)
  settings = Settings { queue_step, cap_percent, is_fair }
  for transfer in [Activity.sync, :backup, :download] { expect_whole_cap(plan, transfer, settings) }
}

// Drawn values seldom bring a fast line, the shortest queue and a high cap together.
test "so does a download on each fast line, with the shortest queue" {
  set_time_limit(120s)
  settings = Settings { queue_step: 0, cap_percent: each(70, 95) }
  for down_tenths in 1000..=2000 by 25 {
    expect_whole_cap(Plan { down_tenths, up_tenths: 10 }, :download, settings)
  }
}

// After ten seconds with everything on.
fn figures_on(plan: Plan, settings: Settings) -> Text {
  var home = Household(plan)
  live_through(edit home, 10s, Activity.all, settings)
  figures_of(home)
}

// The packet counts, and each room's wait in microseconds.
fn figures_of(home: Household) -> Text {
  counts = accounts(home).map(it => "{it.sent} {it.delivered} {it.dropped} {it.on_the_way}")
  readings = Activity.all.map(activity => experience_of(activity, true, home).reading)
  waits = readings.map(reading => "{reading.causes.sum(cause => cause.microseconds)}")
  "{counts.join(", ")}, {waits.join(" ")}"
}

test "the three plans keep their figures, to the packet and the microsecond" {
  expect three_plans.map(plan => figures_on(plan, Settings {})) == [
    "6306 4676 860 770, 11531 11320 183 28, 1268522 1270688 1270534 1275188 1292369 1447802",
    "8457 7065 745 647, 24463 24409 0 54, 715363 716318 715388 716182 716824 731370",
    "13330 12221 655 454, 50902 50545 277 80, 326004 326224 325841 326876 326517 325690",
  ]

  remedies = Settings { queue_step: 1, cap_percent: 35, is_fair: true }
  expect three_plans.map(plan => figures_on(plan, remedies)) == [
    "7297 7288 0 9, 21802 21734 38 30, 3023 5847 863 1685 1607 9260",
    "7877 7868 0 9, 39977 39852 77 48, 1384 3224 331 868 1039 2871",
    "8438 8430 0 8, 57309 57215 54 40, 557 1382 44 185 394 820",
  ]
}

// With no upload to hold up their receipts, the download and the film send their largest bursts.
// This gives the packet counts, each room's wait, and then the score's trouble and data.
fn bursts_on(plan: Plan, settings: Settings) -> Text {
  var evening = Evening(plan, Running.of([:call, :game, :download, :film]))
  evening.advance(10_000, settings)
  score = evening.card.score
  "{figures_of(evening.household)}, {score.trouble_ms.map(ms => "{ms}").join(" ")}, {score.downloaded_bytes}"
}

test "the three plans keep their figures and scores where bursts overflow the shortest queue" {
  expect three_plans.map(plan => bursts_on(plan, Settings { queue_step: 0 })) == [
    "6382 6375 0 7, 19978 19823 126 29, 2145 0 0 4041 2198 2631, 1250 0 0 0 0 4000, 17428500",
    "6404 6397 0 7, 36206 36044 112 50, 1170 0 0 2251 985 1338, 250 0 0 0 0 4000, 37380000",
    "6122 6115 0 7, 61371 61147 149 75, 656 0 0 1042 413 659, 6500 0 0 0 0 3000, 81127500",
  ]

  remedies = Settings { queue_step: 0, cap_percent: 90, is_fair: true }
  expect three_plans.map(plan => bursts_on(plan, remedies)) == [
    "6422 6415 0 7, 20009 19855 127 27, 920 0 0 735 2516 2361, 0 0 0 0 0 4000, 14230500",
    "6424 6417 0 7, 38159 37975 159 25, 445 0 0 305 880 1104, 0 0 0 0 0 2000, 28447500",
    "5982 5978 0 4, 56874 56755 70 49, 119 0 0 85 293 464, 0 0 0 0 0 0, 47071500",
  ]
}

test "a speed that isn't whole bytes a millisecond is sent in full, and never exceeded" {
  plan = Plan { down_tenths: each(21, 367), up_tenths: each(11, 25) }

  // Each transfer runs alone, since a download can't fill the line while its receipts are held up.
  (direction, transfer) = each((Direction.up, Activity.backup), (Direction.down, Activity.download))
  var home = Household(plan)
  live_through(edit home, 2s, [transfer], Settings {})
  for _ in 0..1000 {
    before = home.link(direction).queue.wire.sent.sum()
    home.tick(Running.of([transfer]), Settings {})
    bits = home.link(direction).queue.wire.sent.sum() - before
    expect bits * 1000 == plan.tenths(direction) * 100_000
  }
}

// A call's packet has 10,000 bits, which take 9.09 ms at 1.1 Mbit/s and 4.76 ms at 2.1.
test "a lone call's round trip goes by such speeds too" {
  var home = Household(Plan { down_tenths: 21, up_tenths: 11 })
  live_through(edit home, 3s, [:call], Settings {})
  expect reading_of(:call, home.history.last(2000), home.plan).delay_ms == 24 + 14
}
