import ./experience { experience_of }
import ./family { Running }
import ./settings { family_plan }

const blank = Outcome { name: "", origin: :own, settings: Settings {} }

test "uploads are added together, and the film's quality is the one that was shown for longest" {
  var sample = Sample {
    ms: 10_000,
    running_ms: [0, 10, 10_000, 0, 0, 10_000],
    showing_ms: [0, 1000, 6000, 0, 3000],
  }

  sample.tally(:up, :sync).bytes = 1_250_000
  sample.tally(:up, :backup).bytes = 2_500_000
  sample.tally(:down, :backup).bytes = 160_000
  row = with_figures(blank, sample, family_plan)
  expect row.upload_megabits == 3.0 and row.download_megabits is none and row.call.delay_ms is none
  expect row.film == Quality.fair and row.film_mood == :strained
}

test "a film that stopped is bad, however sharp it was" {
  sample = Sample { ms: 10_000, showing_ms: [0, 0, 0, 0, 9000], stalled_ms: 1000 }
  expect with_figures(blank, sample, family_plan).film_mood == :bad
}

// What the film's room showed in one millisecond.
data Glimpse { mood: Mood, showing: Quality? }

fn expect_row_sums_up(row: Outcome, glimpses: [Glimpse]) {
  judged = glimpses.filter(it => it.mood is not :off | :starting)
  times = Quality.all.map(quality => judged.count(it => it.showing == some(quality)))
  expect row.film_stalled_ms == judged.count(it => it.showing is none)
  expect (row.film is none) == (times.sum() == 0)
  if row.film is some(quality) { expect times.max() == some(times[Int(quality)]) }
  if row.film_stalled_ms > 0 {
    expect row.film_mood == :bad
  } else if judged.is_empty() {
    expect row.film_mood == if glimpses.any(it => it.mood == :starting) { :starting } else { :off }
  } else {
    expect judged.any(it => it.showing == row.film and it.mood == row.film_mood)
  }
}

type Quarter = Int where 0 <= it < 80

test "whenever the film is switched on or off, a row judges just what its room did" (
  plan: Plan,
  settings: Settings,
  others: Running,
  switched_at: [Quarter; 3],
) {
  set_time_limit(120s)
  var household = Household(plan), running = others, glimpses = List<Glimpse>()
  for quarter in 0..80 {
    if switched_at.has(quarter) { running = running.toggled(:film) }
    for _ in 0..250 {
      household.tick(running, settings)
      mood = experience_of(:film, running.has(:film), household).mood
      glimpses.push(Glimpse { mood, showing: household.flow(:film).player.showing() })
    }

    expect_row_sums_up(measured(blank, household), glimpses[max(glimpses.size - 10_000, 0)..])
  }
}
