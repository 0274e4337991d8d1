import ./evening { Evening }
import ./experience { experience_of }
import ./family { Activity, Running }
import ./helpers { live_through, three_plans }
import ./household { Household }
import ./ledger { accounts }
import ./reading { reading_of }

// After ten seconds with everything on.
fn figures_on(plan: Plan, settings: Settings) -> Text {
  var home = Household(plan)
  live_through(edit home, 10s, Activity.all, settings)
  figures_of(home)
}

// The packet counts, and each room's wait in microseconds.
fn figures_of(home: Household) -> Text {
  counts = accounts(home).map(it => "{it.sent} {it.delivered} {it.dropped} {it.on_the_way}")
  readings = Activity.all.map(activity => experience_of(activity, true, home).reading)
  waits = readings.map(reading => "{reading.causes.sum(cause => cause.microseconds)}")
  "{counts.join(", ")}, {waits.join(" ")}"
}

test "the three plans keep their figures, to the packet and the microsecond" {
  expect three_plans.map(plan => figures_on(plan, Settings {})) == [
    "6306 4676 860 770, 11531 11320 183 28, 1268522 1270688 1270534 1275188 1292369 1447802",
    "8457 7065 745 647, 24463 24409 0 54, 715363 716318 715388 716182 716824 731370",
    "13330 12221 655 454, 50902 50545 277 80, 326004 326224 325841 326876 326517 325690",
  ]

  remedies = Settings { queue_step: 1, cap_percent: 35, is_fair: true }
  expect three_plans.map(plan => figures_on(plan, remedies)) == [
    "7297 7288 0 9, 21802 21734 38 30, 3023 5847 863 1685 1607 9260",
    "7877 7868 0 9, 39977 39852 77 48, 1384 3224 331 868 1039 2871",
    "8438 8430 0 8, 57309 57215 54 40, 557 1382 44 185 394 820",
  ]
}

// With no upload to hold up their receipts, the download and the film send their largest bursts.
// This gives the packet counts, each room's wait, and then the score's trouble and data.
fn bursts_on(plan: Plan, settings: Settings) -> Text {
  var evening = Evening(plan, Running.of([:call, :game, :download, :film]))
  evening.advance(10_000, settings)
  score = evening.card.score
  "{figures_of(evening.household)}, {score.trouble_ms.map(ms => "{ms}").join(" ")}, {score.downloaded_bytes}"
}

test "the three plans keep their figures and scores where bursts overflow the shortest queue" {
  expect three_plans.map(plan => bursts_on(plan, Settings { queue_step: 0 })) == [
    "6382 6375 0 7, 19978 19823 126 29, 2145 0 0 4041 2198 2631, 1250 0 0 0 0 4000, 17428500",
    "6404 6397 0 7, 36206 36044 112 50, 1170 0 0 2251 985 1338, 250 0 0 0 0 4000, 37380000",
    "6122 6115 0 7, 61371 61147 149 75, 656 0 0 1042 413 659, 6500 0 0 0 0 3000, 81127500",
  ]

  remedies = Settings { queue_step: 0, cap_percent: 90, is_fair: true }
  expect three_plans.map(plan => bursts_on(plan, remedies)) == [
    "6422 6415 0 7, 20009 19855 127 27, 920 0 0 735 2516 2361, 0 0 0 0 0 4000, 14230500",
    "6424 6417 0 7, 38159 37975 159 25, 445 0 0 305 880 1104, 0 0 0 0 0 2000, 28447500",
    "5982 5978 0 4, 56874 56755 70 49, 119 0 0 85 293 464, 0 0 0 0 0 0, 47071500",
  ]
}

test "a speed that isn't whole bytes a millisecond is sent in full, and never exceeded" {
  plan = Plan { down_tenths: each(21, 367), up_tenths: each(11, 25) }

  // Each transfer runs alone, since a download can't fill the line while its receipts are held up.
  (direction, transfer) = each((Direction.up, Activity.backup), (Direction.down, Activity.download))
  var home = Household(plan)
  live_through(edit home, 2s, [transfer], Settings {})
  for _ in 0..1000 {
    before = home.link(direction).queue.wire.sent.sum()
    home.tick(Running.of([transfer]), Settings {})
    bits = home.link(direction).queue.wire.sent.sum() - before
    expect bits * 1000 == plan.tenths(direction) * 100_000
  }
}

// A call's packet has 10,000 bits, which take 9.09 ms at 1.1 Mbit/s and 4.76 ms at 2.1.
test "a lone call's round trip goes by such speeds too" {
  var home = Household(Plan { down_tenths: 21, up_tenths: 11 })
  live_through(edit home, 3s, [:call], Settings {})
  expect reading_of(:call, home.history.last(2000), home.plan).delay_ms == 24 + 14
}
