// What has become of every packet since the evening began.
import fields
import ./household { Household }
import ./network/link { Link }
import ./settings { Direction }

pub data Account {
  direction: Direction,
  sent: Int,
  delivered: Int,
  dropped: Int,
  on_the_way: Int,
  used_percent: F64,
}

pub Account is fields.Fields

pub fn account_of(direction: Direction, link: Link) -> Account {
  claim result.sent == result.delivered + result.dropped + result.on_the_way
  claim result.sent == link.queue.lanes.sum(lane => lane.record.offered.size)
  claim result.delivered == link.queue.lanes.sum(lane => lane.record.delivered.size)
  claim result.dropped == link.queue.lanes.sum(lane => lane.record.dropped.size)
  claim result.direction == direction

  var account = Account {
    direction,
    sent: 0,
    delivered: 0,
    dropped: 0,
    on_the_way: 0,
    used_percent: used_percent(link),
  }

  for lane in link.queue.lanes {
    account.sent += lane.offered
    account.delivered += lane.delivered
    account.dropped += lane.dropped
    account.on_the_way += lane.on_its_way()
  }

  account
}

fn used_percent(link: Link) -> F64 {
  if link.ms == 0 { return 0.0 }
  100.0 * F64(link.queue.wire.sent.sum()) / F64(link.ms * link.capacity)
}

pub fn accounts(household: Household) -> List<Account> {
  claim identical(result, [
    account_of(:up, household.link(:up)), account_of(:down, household.link(:down)),
  ])

  Direction.all.map(direction => account_of(direction, household.link(direction)))
}
