// How fast an activity's packets arrived.
import ./family { Activity }
import ./history { Sample }
import ./settings { Direction }

// This is over the whole stretch, since packets go on arriving after their activity has stopped.
pub fn delivered_megabits(activity: Activity, direction: Direction, sample: Sample) -> F64 {
  // At this speed, the stretch would carry the bits that were delivered, to within one. The limit
  // is more than the fastest plan delivers in the minute that's kept.
  spec bytes = sample.tally(direction, activity).bytes
  claim if 0 < sample.ms <= 60_000 and 0 <= bytes <= 2_000_000_000 {
    (result * 1000.0 * F64(sample.ms) - 8.0 * F64(bytes)).abs() < 1.0
  }

  F64(sample.tally(direction, activity).bytes) / 125.0 / F64(sample.ms)
}

// The same, or none if the activity was off throughout.
pub fn delivered_megabits_if_on(activity: Activity, direction: Direction, sample: Sample) -> F64? {
  if sample.running_ms[Int(activity)] == 0 { return none }
  delivered_megabits(activity, direction, sample)
}
