const blank = Outcome { name: "", origin: :own, settings: Settings {} }

test "uploads are added together, and the film's quality is the one that was shown for longest" {
  var sample = Sample {
    ms: 10_000,
    running_ms: [0, 10, 10_000, 0, 0, 10_000],
    showing_ms: [0, 1000, 6000, 0, 3000],
  }

  sample.tally(:up, :sync).bytes = 1_250_000
  sample.tally(:up, :backup).bytes = 2_500_000
  sample.tally(:down, :backup).bytes = 160_000
  row = with_figures(blank, sample, :family)
  expect row.upload_megabits == 3.0 and row.download_megabits is none and row.call_ms is none
  expect row.film == Quality.fair and row.film_mood == :strained
}

test "a film that stopped is bad, however sharp it was" {
  sample = Sample { ms: 10_000, showing_ms: [0, 0, 0, 0, 9000], stalled_ms: 1000 }
  expect with_figures(blank, sample, :family).film_mood == :bad
}
