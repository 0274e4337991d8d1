import ./family { Activity }
import ./network/packet { Packet }
import ./network/queue { Policy }

test "each packet is counted in the column for its own state" {
  policy = Policy { room: 7000, is_fair: false }
  var link = Link(8000)
  for activity in Activity.all[..] + [Activity.call, :call] {
    link.offer(Packet { activity, size: 1000 }, policy)
  }

  for _ in 0..14 { link.tick(policy) }
  for activity in Activity.all { _ = link.deliver(activity) }
  expect account_of(:down, link) == Account {
    direction: :down,
    sent: 8,
    delivered: 2,
    dropped: 1,
    on_the_way: 5,
    used_percent: 50.0,
  }
}
