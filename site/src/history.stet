// The last minute of measurements, from which the page gets its figures.
import ./family { Activity, activity_count }
import ./network/blame { Blame }
import ./network/packet { Trip }
import ./settings { Direction, Settings }
import ./traffic/film { Quality }

pub const sample_ms = 250
pub const kept_samples = 240

// What became of one activity's packets in one direction. The blame is for the delivered ones.
pub data Tally { delivered: Size = 0, dropped: Int = 0, bytes: Int = 0, blame: Blame = Blame {} }

pub fn Tally.bits(self) -> Int { 8 * @bytes }

// Each of the numbers in a tally, so that one claim can speak of them all.
pub spec type Measure = delivered | dropped | bytes | blame_on(Activity)

pub spec fn Tally.of(self, measure: Measure) -> Int {
  match measure {
    :delivered => @delivered
    :dropped => @dropped
    :bytes => @bytes
    :blame_on(activity) => @blame.on(activity)
  }
}

// What a tally should say of these deliveries and this many drops.
pub spec fn true_measure(trips: [Trip], drops: Int, measure: Measure) -> Int {
  match measure {
    :delivered => trips.size
    :dropped => drops
    :bytes => trips.sum(trip => trip.packet.size)
    :blame_on(activity) => trips.sum(trip => trip.wait.blame.on(activity))
  }
}

pub fn Tally.count_delivery(edit self, trip: Trip) {
  claim every measure: Measure {
    @of(measure) == old @of(measure) + true_measure([trip], 0, measure)
  }

  @delivered += 1
  @bytes += trip.packet.size
  @blame.add(trip.wait.blame)
}

pub fn Tally.add(edit self, other: Tally) {
  claim every measure: Measure { @of(measure) == old @of(measure) + other.of(measure) }

  @delivered += other.delivered
  @dropped += other.dropped
  @bytes += other.bytes
  @blame.add(other.blame)
}

// What was measured over some stretch of time.
pub data Sample {
  tallies: [[Tally; activity_count]; 2] = [[Tally {}; activity_count]; 2],
  running_ms: [Int; activity_count] = [0; activity_count],
  // How long the film was opening, how long it showed each quality after that, and how long it was
  // stopped for want of data.
  opening_ms: Int = 0,
  showing_ms: [Int; Quality.all.size] = [0; Quality.all.size],
  stalled_ms: Int = 0,
  // The router's settings at the end.
  settings: Settings = Settings {},
  ms: Int = 0,
}

pub fn Sample.tally(self, direction: Direction, activity: Activity) -> edit Tally {
  @tallies[Int(direction)][Int(activity)]
}

pub spec fn sum_of(
  samples: [Sample],
  direction: Direction,
  activity: Activity,
  measure: Measure,
) -> Int {
  samples.sum(sample => sample.tally(direction, activity).of(measure))
}

fn Sample.add(edit self, other: Sample) {
  claim @ms == old @ms + other.ms
  claim every direction: Direction, activity: Activity, measure: Measure {
    @tally(direction, activity).of(measure)
      == old @tally(direction, activity).of(measure) + other.tally(direction, activity).of(measure)
  }

  for activity in Activity.all {
    @running_ms[Int(activity)] += other.running_ms[Int(activity)]
    for direction in Direction.all {
      @tally(direction, activity).add(other.tally(direction, activity))
    }
  }

  @opening_ms += other.opening_ms
  for i, ms in other.showing_ms { @showing_ms[i] += ms }
  @stalled_ms += other.stalled_ms
  @settings = other.settings
  @ms += other.ms
}

pub type History {
  pub readonly samples: Deque<Frozen<Sample>> = Deque(),
  pub open: Sample = Sample {},
  // Every finished sample, even those that are no longer kept. This exists only for the proofs.
  pub readonly finished: ProofOnly<List<Sample>> = proof_only([]),
}
  claim @samples.size == min(@finished.size, kept_samples)
  claim every i in 0..@samples.size {
    identical(@samples[i].value, @finished[@finished.size - @samples.size + i])
  }

pub fn History.new() -> History { History {} }

// Whether one more millisecond has been measured, and no finished sample has changed.
pub spec fn History.is_a_ms_after(self, earlier: History) -> Bool {
  if earlier.open.ms + 1 < sample_ms {
    @open.ms == earlier.open.ms + 1 and identical(@finished, earlier.finished)
  } else {
    identical(@open, Sample {})
      and @finished.size == earlier.finished.size + 1
      and identical(@finished[..earlier.finished.size], earlier.finished)
  }
}

// Everything that has been tallied since the evening began.
pub spec fn History.total(self, direction: Direction, activity: Activity, measure: Measure) -> Int {
  sum_of(@finished, direction, activity, measure) + @open.tally(direction, activity).of(measure)
}

pub fn History.tick(edit self) {
  claim every direction: Direction, activity: Activity, measure: Measure {
    @total(direction, activity, measure) == old @total(direction, activity, measure)
  }

  // A sample is finished when its time is up, and is never changed after that.
  claim if old @open.ms + 1 < sample_ms {
    identical(@finished, old @finished) and @open.ms == old @open.ms + 1
  } else {
    identical(@finished, old @finished + [Sample { ..old @open, ms: old @open.ms + 1 }])
      and @open.ms == 0
  }

  @open.ms += 1
  if @open.ms < sample_ms { return }
  @finished = proof_only(@finished + [@open])
  @samples.push_back(Frozen.of(replace(edit @open, Sample {})))
  if @samples.size > kept_samples { @samples.pop_front() }
}

// Adds up the finished samples of the last so many milliseconds.
pub fn History.last(self, ms: Size) -> Sample {
  spec wanted = @finished[max(@finished.size - min(ms / sample_ms, kept_samples), 0)..]
  claim result.ms == wanted.sum(sample => sample.ms)
  claim every direction: Direction, activity: Activity, measure: Measure {
    result.tally(direction, activity).of(measure) == sum_of(wanted, direction, activity, measure)
  }

  var total = Sample {}
  first = max(@samples.size - ms / sample_ms, 0)
  for i in first..@samples.size {
    invariant every direction: Direction, activity: Activity, measure: Measure {
      total.tally(direction, activity).of(measure)
        == sum_of(wanted[..i - first], direction, activity, measure)
    }

    total.add(@samples[i])
  }

  total
}

test "the last stretch leaves out older samples and the open one, and a minute is kept" {
  var history = History()
  for ms in 0..70_100 {
    history.open.tally(:up, :call).dropped += ms / 1000
    history.tick()
  }

  expect history.last(2000).tally(:up, :call).dropped == 68_000 + 69_000
  expect history.last(2000).ms == 2000 and history.last(90_000).ms == 60_000
}
