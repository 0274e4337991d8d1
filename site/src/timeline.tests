import ./settings { family_plan }

fn three_samples() -> Samples {
  var waited = Sample { running_ms: [250, 0, 0, 0, 0, 0] }
  waited.tally(:up, :call).delivered = 2
  waited.tally(:up, :call).blame.bits = [0, 100_000, 4_000_000, 0, 0, 0]
  Deque.of(
    [
      waited,
      Sample {},
      Sample { running_ms: [1, 0, 0, 0, 0, 0], settings: Settings { is_fair: true } },
    ].map(sample => Frozen.of(sample))
  )
}

test "the newest sample is at the right edge, and the ceiling is the next round number" {
  drawn = columns(three_samples(), :call, family_plan)
  expect drawn.map(column => column.at) == [237, 238, 239]
  expect drawn[0].waits == [0, 10_000, 400_000, 0, 0, 0]
  expect ceiling_ms(drawn) == 500 and ceiling_ms(drawn[1..]) == 50 and ceiling_ms([]) == 50
}

test "stretches end where an activity stops or a setting changes" {
  expect times_running(three_samples(), :call).map(it => (it.from, it.to))
    == [(237, 238), (239, 240)]
  expect times_running(three_samples(), :film).is_empty()
  expect settings_used(three_samples()).map(it => (it.from, it.to, it.value.is_fair))
    == [(237, 239, false), (239, 240, true)]
}
