// One direction of the connection: a queue that's drained at a fixed rate, a millisecond at a time.
import ../family { Activity }
import ./packet { Packet, Trip }
import ./queue { Policy, Queue, is_true_of }

// How long a packet takes to cross the Internet, once it has left the wire.
pub const crossing_ms = 12

// Bytes per millisecond. A megabit a second is 125.
pub type Capacity = Int where 1 <= it <= 1_000_000

pub type Link {
  pub readonly capacity: Capacity,
  pub readonly ms: Int = 0,
  pub readonly queue: Queue = Queue(),
}
  claim @queue.wire.clock == @ms * @capacity

pub fn Link.new(capacity: Capacity) -> Link {
  claim result.capacity == capacity and result.ms == 0

  Link { capacity }
}

pub spec fn Link.sent_bytes(self) -> Int { @queue.wire.sent.sum() }

pub fn Link.offer(edit self, packet: Packet, policy: Policy) {
  claim @ms == old @ms and @capacity == old @capacity and @sent_bytes() == old @sent_bytes()

  @queue.offer(packet, policy)
}

pub fn Link.tick(edit self, policy: Policy) {
  claim @ms == old @ms + 1 and @capacity == old @capacity

  // No millisecond sends more than the capacity, so a quiet spell can't be spent later as a burst.
  claim @sent_bytes() - old @sent_bytes() <= @capacity

  @queue.shed(policy)
  @queue.drain(@capacity, policy.is_fair)
  @ms += 1
}

// Delivers an activity's next packet, if that has reached the far end.
pub fn Link.deliver(edit self, activity: Activity) -> Trip? {
  claim @ms == old @ms and @capacity == old @capacity and @sent_bytes() == old @sent_bytes()
  claim if result is some(trip) { is_true_of(trip, activity, @queue.wire) }

  @queue.deliver(activity, (@ms - crossing_ms) * @capacity)
}

// Whatever has been done to a link, no more has come out of it than its capacity allows.
pub proof fn delivers_within_capacity(link: Link) {
  claim link.queue.lanes.sum(lane => lane.delivered_bytes) <= link.ms * link.capacity
}
