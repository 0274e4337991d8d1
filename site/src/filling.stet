// Who is filling the line. This is about use of the line, and says nothing of anyone's wait.
import ./family { Activity }
import ./history { Sample }
import ./settings { Direction, Plan }
import ./speed { delivered_megabits }

pub data Filler { activity: Activity, megabits: F64 }

// The fillers are in the family's order, and there are none unless the direction is nearly full.
pub data Filling { direction: Direction, capacity_tenths: Int, fillers: List<Filler> = [] }

pub fn filling_of(victim: Activity, direction: Direction, sample: Sample, plan: Plan) -> Filling {
  claim is_true_filling(result, victim, direction, sample, plan)

  var filling = Filling { direction, capacity_tenths: plan.tenths(direction) }
  room = plan.capacity(direction) * sample.ms
  delivered = Activity.all.sum(activity => sample.tally(direction, activity).bits())
  if room <= 0 or delivered * 10 < room * 9 { return filling }
  for at, activity in Activity.all {
    invariant every other: Activity {
      filling.fillers.count(filler => filler.activity == other) == Int(
        Int(other) < at and other != victim and sample.tally(direction, other).bits() * 4 >= room
      )
    }

    if activity == victim or sample.tally(direction, activity).bits() * 4 < room { continue }
    megabits = delivered_megabits(activity, direction, sample)
    filling.fillers.push(Filler { activity, megabits })
  }

  filling
}

// If a direction delivered 90% of its capacity, each activity but the victim that had a quarter of
// that capacity is named once, with the speed that it had. Nobody else is named.
pub spec fn is_true_filling(
  filling: Filling,
  victim: Activity,
  direction: Direction,
  sample: Sample,
  plan: Plan,
) -> Bool {
  most_bits = plan.tenths(direction) * 100 * sample.ms
  bits = Activity.all.sum(activity => sample.tally(direction, activity).bytes) * 8
  is_full = sample.ms > 0 and 100 * bits >= 90 * most_bits
  filling.direction == direction
    and filling.capacity_tenths == plan.tenths(direction)
    and (every filler in filling.fillers {
      identical(filler.megabits, delivered_megabits(filler.activity, direction, sample))
    })
    and every activity: Activity {
      has_a_quarter = 100 * sample.tally(direction, activity).bytes * 8 >= 25 * most_bits
      filling.fillers.count(filler => filler.activity == activity)
        == Int(is_full and activity != victim and has_a_quarter)
    }
}
