// The last minute of measurements, from which the page gets its figures.
import ./family { Activity, activity_count }
import ./network/blame { Blame }
import ./network/packet { Trip }
import ./settings { Direction, Settings }
import ./traffic/film { Quality }

pub const sample_ms = 250
pub const kept_samples = 240

// What became of one activity's packets in one direction. The blame is for the delivered ones.
pub data Tally { delivered: Int = 0, dropped: Int = 0, bytes: Int = 0, blame: Blame = Blame {} }

pub fn Tally.count_delivery(edit self, trip: Trip) {
  claim every activity: Activity {
    @blame.on(activity) == old @blame.on(activity) + trip.wait.blame.on(activity)
  }

  @delivered += 1
  @bytes += trip.packet.size
  @blame.add(trip.wait.blame)
}

pub fn Tally.add(edit self, other: Tally) {
  claim every activity: Activity {
    @blame.on(activity) == old @blame.on(activity) + other.blame.on(activity)
  }

  @delivered += other.delivered
  @dropped += other.dropped
  @bytes += other.bytes
  @blame.add(other.blame)
}

// What was measured over some stretch of time.
pub data Sample {
  tallies: [[Tally; activity_count]; 2] = [[Tally {}; activity_count]; 2],
  running_ms: [Int; activity_count] = [0; activity_count],
  // How long the film showed each quality, and how long it was stopped for want of data.
  showing_ms: [Int; Quality.all.size] = [0; Quality.all.size],
  stalled_ms: Int = 0,
  // The router's settings at the end.
  settings: Settings = Settings {},
  ms: Int = 0,
}

pub fn Sample.tally(self, direction: Direction, activity: Activity) -> edit Tally {
  @tallies[Int(direction)][Int(activity)]
}

fn Sample.add(edit self, other: Sample) {
  for activity in Activity.all {
    @running_ms[Int(activity)] += other.running_ms[Int(activity)]
    for direction in Direction.all {
      @tally(direction, activity).add(other.tally(direction, activity))
    }
  }

  for i, ms in other.showing_ms { @showing_ms[i] += ms }
  @stalled_ms += other.stalled_ms
  @settings = other.settings
  @ms += other.ms
}

// `finished` counts every sample that has been closed, even those that are no longer kept.
pub data History {
  samples: Deque<Frozen<Sample>> = Deque(),
  finished: Int = 0,
  open: Sample = Sample {},
}

pub fn History.tick(edit self) {
  @open.ms += 1
  if @open.ms < sample_ms { return }
  @samples.push_back(Frozen.of(replace(edit @open, Sample {})))
  @finished += 1
  if @samples.size > kept_samples { @samples.pop_front() }
}

// Adds up the finished samples of the last so many milliseconds.
pub fn History.last(self, ms: Int) -> Sample {
  var total = Sample {}
  for i in max(@samples.size - ms / sample_ms, 0)..@samples.size { total.add(@samples[i]) }
  total
}

test "the last stretch leaves out older samples and the open one, and a minute is kept" {
  var history = History {}
  for ms in 0..70_100 {
    history.open.tally(:up, :call).dropped += ms / 1000
    history.tick()
  }

  expect history.last(2000).tally(:up, :call).dropped == 68_000 + 69_000
  expect history.last(2000).ms == 2000 and history.last(90_000).ms == 60_000
}
