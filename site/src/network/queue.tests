// Packets and the queue's room are in bytes. The wire's time, and so the blame, is in bits.
const shared = Policy { room: 6000, is_fair: false }
const fair = Policy { room: 6000, is_fair: true }

fn filled(policy: Policy, arrivals: [(Activity, Int)]) -> Queue {
  var queue = Queue()
  for (activity, size) in arrivals { queue.offer(Packet { activity, size }, policy) }
  queue
}

const rush: List<(Activity, Int)> = [
  (:backup, 1500), (:backup, 1500), (:sync, 1000), (:backup, 1500), (:game, 200),
]

fn blame_for(activity: Activity, policy: Policy, arrivals: [(Activity, Int)]) -> [Size; 6]? {
  var queue = filled(policy, arrivals)
  queue.drain(80_000, policy.is_fair)
  queue.deliver(activity, 80_000)?.wait.blame.bits
}

test "in a shared queue, a packet waits for all that came before it" {
  expect blame_for(:game, shared, rush) == [0, 8000, 36_000, 0, 0, 0]
}

test "with fair turns, packets that came earlier but were sent later aren't blamed" {
  expect blame_for(:game, fair, rush) == [0, 8000, 12_000, 0, 0, 0]
}

test "a fair turn is for a device, so a call still waits behind its own laptop's files" {
  expect blame_for(:call, fair, [(:sync, 1500), (:sync, 1500), (:call, 100)])
    == [0, 24_000, 0, 0, 0, 0]
}

test "packets that were ahead but were dropped aren't blamed" {
  var queue = filled(fair, [(:sync, 1500), (:sync, 1500), (:sync, 1500), (:backup, 1500)])
  queue.offer(Packet { activity: :game, size: 200 }, fair)
  queue.drain(80_000, false)
  expect queue.lane(:sync).dropped == 1
  expect queue.deliver(:game, 80_000)?.wait.blame.bits == [0, 24_000, 12_000, 0, 0, 0]
}

test "only the unsent part of the packet on the wire is blamed" {
  var queue = filled(shared, [(:backup, 1500)])
  queue.drain(8800, false)
  queue.offer(Packet { activity: :call, size: 100 }, shared)
  queue.drain(8000, false)
  expect queue.deliver(:call, 16_800)?.wait.blame.bits == [0, 0, 3200, 0, 0, 0]
}

test "a full queue drops the newcomer, or with fair turns a packet of the greediest device" {
  arrivals = rush + [(Activity.call, 1250)]
  expect filled(shared, arrivals).lanes.map(lane => lane.dropped) == [1, 0, 0, 0, 0, 0]
  expect filled(fair, arrivals).lanes.map(lane => lane.dropped) == [0, 0, 1, 0, 0, 0]
}

test "busy devices get equal bytes, whatever their packets' size and however long one was quiet" {
  policy = Policy { room: 1_000_000, is_fair: true }
  var queue = filled(policy, List.filled(200, (Activity.backup, 1500)))
  queue.drain(1_200_000, true)
  for _ in 0..1000 { queue.offer(Packet { activity: :game, size: 100 }, policy) }
  queue.drain(480_000, true)
  expect (queue.lane(:game).sent_bits - 240_000).abs() <= 12_000
}

test "a packet that gets in by pushing another out waits from its own arrival" {
  var queue = filled(fair, List.filled(4, (Activity.backup, 1500)))
  queue.drain(3200, true)
  queue.offer(Packet { activity: :backup, size: 1500 }, fair)
  queue.drain(4800, true)
  queue.offer(Packet { activity: :call, size: 1250 }, fair)
  expect queue.lane(:backup).dropped == 1
  queue.drain(80_000, true)
  wait = queue.deliver(:call, 88_000)?.wait else panic("the call's packet was lost")
  expect (wait.from, wait.to) == (8000, 12_000) and wait.blame.bits == [0, 0, 4000, 0, 0, 0]
}
