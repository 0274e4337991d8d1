// Turns a stretch of measurements into the figures for one activity.
import ./family { Activity }
import ./history { Sample, Tally }
import ./network/link { crossing_ms }
import ./settings { Direction, Plan }

// The part of a packet's wait during which one activity was being sent.
pub data Cause { key activity: Activity, microseconds: Int }

// Times are averages for a round trip, which is one packet up and one packet down.
pub data Reading {
  causes: List<Cause>,
  wait_ms: Int,
  // This is none unless packets arrived in both directions.
  delay_ms: Int?,
  longer_queue: Direction,
  lost_percent: F64,
}

pub fn reading_of(activity: Activity, sample: Sample, plan: Plan) -> Reading {
  (up, down) = (sample.tally(:up, activity), sample.tally(:down, activity))
  up_wait = average(up.blame.total(), up, plan.capacity(:up))
  down_wait = average(down.blame.total(), down, plan.capacity(:down))
  on_the_wire =
    average(up.bytes, up, plan.capacity(:up)) + average(down.bytes, down, plan.capacity(:down))
  delay_ms = to_ms(up_wait + down_wait + on_the_wire) + 2 * crossing_ms
  dropped = up.dropped + down.dropped
  Reading {
    causes: causes_of(up, down, plan),
    wait_ms: to_ms(up_wait + down_wait),
    delay_ms: if up.delivered > 0 and down.delivered > 0 { delay_ms } else { none },
    longer_queue: if up_wait >= down_wait { :up } else { :down },
    lost_percent: if dropped == 0 {
      0.0
    } else {
      100.0 * F64(dropped) / F64(dropped + up.delivered + down.delivered)
    },
  }
}

// The largest cause is first.
fn causes_of(up: Tally, down: Tally, plan: Plan) -> List<Cause> {
  // Nobody is named unless some of their bytes were sent during a wait.
  claim every cause in result {
    up.blame.on(cause.activity) != 0 or down.blame.on(cause.activity) != 0
  }

  claim every i in 1..result.size { result[i - 1].microseconds >= result[i].microseconds }

  var causes = List<Cause>()
  for activity in Activity.all {
    microseconds = average(up.blame.on(activity), up, plan.capacity(:up))
      + average(down.blame.on(activity), down, plan.capacity(:down))
    if microseconds > 0 { causes.push(Cause { activity, microseconds }) }
  }

  causes.sort_by(cause => -cause.microseconds)
  causes
}

// The microseconds that it takes to send these bytes, for each packet that was delivered.
fn average(bytes: Int, tally: Tally, capacity: Int) -> Int {
  if tally.delivered == 0 { 0 } else { bytes * 1000 / (tally.delivered * capacity) }
}

pub fn to_ms(microseconds: Int) -> Int { (microseconds + 500) / 1000 }

// How fast an activity's packets arrived, or none if it was off throughout. This is over the whole
// stretch, since packets go on arriving after their activity has stopped.
pub fn megabits(activity: Activity, direction: Direction, sample: Sample) -> F64? {
  if sample.running_ms[Int(activity)] == 0 { return none }
  F64(sample.tally(direction, activity).bytes) / 125.0 / F64(sample.ms)
}
