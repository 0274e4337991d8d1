test "a speed is over the whole stretch, so a backlog can't seem faster than the line" {
  var sample = Sample { ms: 2000, running_ms: [1000, 0, 0, 0, 0, 0] }
  sample.tally(:up, :call).bytes = 12_500
  sample.tally(:down, :call).bytes = 25_000
  expect delivered_megabits_if_on(:call, :up, sample) == 0.05
  expect delivered_megabits_if_on(:game, :up, sample) is none
}
