// Turns a stretch of measurements into one activity's wait, its causes, its round trip and its
// loss.
import ./family { Activity }
import ./history { Sample, Tally }
import ./loss { Loss, is_no_less, worse_loss }
import ./network/link { crossing_ms }
import ./settings { Direction, Plan }

// The part of a packet's wait during which one activity was being sent.
pub data Cause { key activity: Activity, microseconds: Int }

// Times are averages for a round trip, which is one packet up and one packet down.
pub data Reading {
  causes: List<Cause>,
  wait_ms: Int,
  // This is none unless packets arrived in both directions.
  delay_ms: Int?,
  longer_queue: Direction,
  loss: Loss,
}

// How long these bits held up each of so many packets, in whole microseconds. A line sends a bit in
// ten microseconds for each tenth of a megabit of its speed.
spec fn hold_up(bits: Int, packets: Int, tenths: Int) -> Int {
  opaque

  require tenths > 0
  claim if bits >= 0 and packets >= 0 { result >= 0 }

  if packets == 0 { 0 } else { bits * 10 / (packets * tenths) }
}

// The microseconds of an average round trip's wait during which `cause` was being sent.
pub spec fn share_of(cause: Activity, up: Tally, down: Tally, plan: Plan) -> Int {
  hold_up(up.blame.on(cause), up.delivered, plan.tenths(:up))
    + hold_up(down.blame.on(cause), down.delivered, plan.tenths(:down))
}

// The microseconds of its whole wait.
spec fn whole_wait(up: Tally, down: Tally, plan: Plan) -> Int {
  hold_up(up.blame.bits.sum(), up.delivered, plan.tenths(:up))
    + hold_up(down.blame.bits.sum(), down.delivered, plan.tenths(:down))
}

// Whether each activity that had a share of the wait is listed just once, with that share.
pub spec fn are_the_shares(causes: [Cause], up: Tally, down: Tally, plan: Plan) -> Bool {
  (every cause in causes {
    cause.microseconds == share_of(cause.activity, up, down, plan)
  })
    and every activity: Activity {
      causes.count(cause => cause.activity == activity)
        == Int(share_of(activity, up, down, plan) > 0)
    }
}

pub spec fn is_largest_first(causes: [Cause]) -> Bool {
  every later in 0..causes.size {
    every earlier in 0..later { causes[earlier].microseconds >= causes[later].microseconds }
  }
}

pub fn reading_of(activity: Activity, sample: Sample, plan: Plan) -> Reading {
  spec going_up = sample.tally(:up, activity)
  spec going_down = sample.tally(:down, activity)
  claim are_the_shares(result.causes, going_up, going_down, plan)
    and is_largest_first(result.causes)

  // The wait is to the nearest millisecond. The shares add up to it, but for that rounding and the
  // fractions of a microsecond that each has lost.
  claim -500 <= whole_wait(going_up, going_down, plan) - result.wait_ms * 1000 < 500
  claim -510 <= result.causes.sum(cause => cause.microseconds) - result.wait_ms * 1000 < 500

  // The loss is that of the direction that it names, and never less than that of the other.
  spec losing = sample.tally(result.loss.direction, activity)
  claim result.loss.dropped == losing.dropped and result.loss.delivered == losing.delivered
  claim is_no_less(result.loss, going_up) and is_no_less(result.loss, going_down)

  (up, down) = (sample.tally(:up, activity), sample.tally(:down, activity))
  proof shares_make_the_whole(up, down, plan)
  up_wait = average(up.blame.total(), up, plan, :up)
  down_wait = average(down.blame.total(), down, plan, :down)
  on_the_wire = average(up.bits(), up, plan, :up) + average(down.bits(), down, plan, :down)
  delay_ms = to_ms(up_wait + down_wait + on_the_wire) + 2 * crossing_ms
  Reading {
    causes: causes_of(up, down, plan),
    wait_ms: to_ms(up_wait + down_wait),
    delay_ms: if up.delivered > 0 and down.delivered > 0 { delay_ms } else { none },
    longer_queue: if up_wait >= down_wait { :up } else { :down },
    loss: worse_loss(up, down),
  }
}

fn causes_of(up: Tally, down: Tally, plan: Plan) -> List<Cause> {
  claim are_the_shares(result, up, down, plan)
  claim result.sum(cause => cause.microseconds) == all_shares(up, down, plan)

  // Nobody is named unless some of their bits were sent during a wait.
  claim every cause in result {
    up.blame.on(cause.activity) != 0 or down.blame.on(cause.activity) != 0
  }

  claim is_largest_first(result)

  var causes = List<Cause>()
  for at, activity in Activity.all {
    invariant every other: Activity {
      causes.count(cause => cause.activity == other)
        == Int(Int(other) < at and share_of(other, up, down, plan) > 0)
    }

    invariant causes.sum(cause => cause.microseconds)
      == Activity.all[..at].sum(other => share_of(other, up, down, plan))

    microseconds = average(up.blame.on(activity), up, plan, :up)
      + average(down.blame.on(activity), down, plan, :down)
    if microseconds > 0 { causes.push(Cause { activity, microseconds }) }
  }

  causes.sort_by(cause => -cause.microseconds)
  causes
}

spec fn all_shares(up: Tally, down: Tally, plan: Plan) -> Int {
  Activity.all.sum(activity => share_of(activity, up, down, plan))
}

proof fn shares_make_the_whole(up: Tally, down: Tally, plan: Plan) {
  claim 0 <= whole_wait(up, down, plan) - all_shares(up, down, plan) <= 10

  // Each direction has six shares, and so loses at most five microseconds.
  loses_little(up.blame.bits, up.delivered, plan.tenths(:up))

  // The same goes for the way down.
  loses_little(down.blame.bits, down.delivered, plan.tenths(:down))
}

// Rounding the shares down loses less than a microsecond for each.
proof fn loses_little(shares: [Size], packets: Size, tenths: Int) {
  require tenths > 0 and shares.size > 0
  claim 0
    <= hold_up(shares.sum(), packets, tenths) - shares.sum(bits => hold_up(bits, packets, tenths))
    < shares.size

  if shares.size > 1 {
    loses_little(shares[1..], packets, tenths)
    adds_up(shares[0], shares[1..].sum(), packets, tenths)
  }
}

proof fn adds_up(a: Int, b: Int, packets: Size, tenths: Int) {
  require a >= 0 and b >= 0 and tenths > 0
  claim 0
    <= hold_up(a + b, packets, tenths) - hold_up(a, packets, tenths) - hold_up(b, packets, tenths)
    <= 1
}

// The microseconds that it takes to send these bits, for each packet that was delivered.
fn average(bits: Int, tally: Tally, plan: Plan, direction: Direction) -> Int {
  claim result == hold_up(bits, tally.delivered, plan.tenths(direction))

  if tally.delivered == 0 { 0 } else { bits * 1000 / (tally.delivered * plan.capacity(direction)) }
}

// To the nearest millisecond.
pub fn to_ms(microseconds: Int) -> Int {
  claim if microseconds >= 0 { -500 <= microseconds - result * 1000 < 500 }

  (microseconds + 500) / 1000
}
