import ./network/blame { Blame }
import ./settings { family_plan }

// The family plan sends 5,000 bits a millisecond up, and 50,000 down.
fn worked_example() -> Sample {
  var sample = Sample { ms: 2000, running_ms: [1000, 0, 0, 0, 0, 0] }
  edit up = sample.tally(:up, :call)
  up = Tally {
    delivered: 10,
    dropped: 2,
    bytes: 12_500,
    blame: Blame { bits: [500_000, 0, 5_000_000, 0, 0, 0] },
  }

  edit down = sample.tally(:down, :call)
  down = Tally {
    delivered: 20,
    bytes: 25_000,
    blame: Blame { bits: [0, 0, 1_000_000, 0, 0, 20_000_000] },
  }

  sample
}

test "each direction is averaged over its own packets, at its own speed" {
  expect reading_of(:call, worked_example(), family_plan) == Reading {
    causes: [
      Cause { activity: :backup, microseconds: 101_000 },
      Cause { activity: :film, microseconds: 20_000 },
      Cause { activity: :call, microseconds: 10_000 },
    ],
    wait_ms: 131,
    delay_ms: 131 + 2 + 24,
    longer_queue: :up,
    loss: Loss { direction: :up, dropped: 2, delivered: 10 },
  }
}

test "with no packets there's no delay, and nobody is named" {
  reading = reading_of(:game, worked_example(), family_plan)
  expect reading.delay_ms is none and reading.causes.is_empty() and reading.loss.percent() == 0.0
}

type Few = Int where 0 <= it <= 40

test "whatever was dropped and delivered each way, the loss is that of the worse direction" (
  activity: Activity,
  dropped: [Few; 2],
  delivered: [Few; 2],
) {
  var sample = Sample { ms: 2000 }, percents = [0.0, 0.0]
  for i, direction in Direction.all {
    sample.tally(direction, activity) = Tally { dropped: dropped[i], delivered: delivered[i] }
    packets = dropped[i] + delivered[i]
    if packets > 0 { percents[i] = F64(100 * dropped[i]) / F64(packets) }
  }

  reading = reading_of(activity, sample, family_plan)
  expect reading.loss.percent() == max(percents[0], percents[1])
}
