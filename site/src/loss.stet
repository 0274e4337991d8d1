// How many of an activity's packets the router drops.
import ./history { Tally }
import ./settings { Direction }

// What became of the packets in one direction. It's kept as counts, so that it's judged exactly.
pub data Loss { direction: Direction = :up, dropped: Int = 0, delivered: Size = 0 }

pub fn Loss.percent(self) -> F64 {
  if @dropped == 0 { 0.0 } else { 100.0 * F64(@dropped) / F64(@dropped + @delivered) }
}

pub fn Loss.reaches(self, percent: Int) -> Bool {
  @dropped > 0 and 100 * @dropped >= percent * (@dropped + @delivered)
}

// The loss in the direction that dropped the larger share of its packets. A tie is up.
pub fn worse_loss(up: Tally, down: Tally) -> Loss {
  spec chosen = if result.direction == :up { up } else { down }
  claim result.dropped == chosen.dropped and result.delivered == chosen.delivered
  claim is_no_less(result, up) and is_no_less(result, down)

  is_worse_down = down.dropped > 0
    and (up.dropped <= 0 or down.dropped * up.delivered > up.dropped * down.delivered)
  if is_worse_down {
    Loss { direction: :down, dropped: down.dropped, delivered: down.delivered }
  } else {
    Loss { direction: :up, dropped: up.dropped, delivered: up.delivered }
  }
}

// Whether a loss is at least as large a share of its packets as was dropped of a tally's.
pub spec fn is_no_less(loss: Loss, tally: Tally) -> Bool {
  tally.dropped <= 0
    or (loss.dropped > 0
      and loss.dropped * (tally.dropped + tally.delivered)
        >= tally.dropped * (loss.dropped + loss.delivered))
}
