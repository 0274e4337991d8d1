// One direction of the connection: a queue that's drained at a fixed rate, a millisecond at a time.
import ../family { Activity }
import ./lane { Record }
import ./packet { Arrival, Packet, Trip }
import ./queue { Policy, Queue, is_true_of }

// How long a packet takes to cross the Internet, once it has left the wire.
pub const crossing_ms = 12

// Bits per millisecond. A megabit a second is 1,000.
pub type Capacity = Int where 1 <= it <= 8_000_000

pub type Link {
  pub readonly capacity: Capacity,
  pub readonly ms: Int = 0,
  pub readonly queue: Queue = Queue(),
}
  claim @queue.wire.clock == @ms * @capacity

pub fn Link.new(capacity: Capacity) -> Link {
  claim result.capacity == capacity and result.ms == 0

  Link { capacity }
}

pub spec fn Link.sent_bits(self) -> Int { @queue.wire.sent.sum() }

pub spec fn Link.record(self, activity: Activity) -> Record { @queue.lane(activity).record }

pub fn Link.offer(edit self, packet: Packet, policy: Policy) {
  claim @ms == old @ms and @capacity == old @capacity and @sent_bits() == old @sent_bits()

  // However full the queue is, the packet is taken in, and its wait begins now.
  claim every activity: Activity {
    @record(activity).offered
      == old @record(activity).offered
        + if activity == packet.activity { [Arrival { packet, at: @queue.wire.clock }] } else { [] }
  }

  claim every activity: Activity {
    @record(activity).delivered == old @record(activity).delivered
  }

  claim @queue.load() <= policy.room
  claim if old @queue.load() + packet.size <= policy.room { @queue.has_same_drops(old @queue) }

  // Nor is anything dropped that the line has the speed to send before this millisecond is over.
  spec bits_left = (old @ms + 1) * old @capacity - old @queue.wire.clock
  claim if packet.size <= policy.room and old @queue.backlog() + packet.bits() <= bits_left {
    @queue.has_same_drops(old @queue)
  }

  @queue.offer(packet, policy)
}

pub fn Link.tick(edit self, policy: Policy) {
  claim @ms == old @ms + 1 and @capacity == old @capacity

  // No millisecond sends more than the capacity, so a quiet spell can't be spent later as a burst.
  claim @sent_bits() - old @sent_bits() <= @capacity

  // Nor does it send less while there's anything left to send.
  claim @sent_bits() - old @sent_bits() == @capacity or @queue.is_idle()

  claim @queue.has_same_traffic(old @queue)
  claim if old @queue.load() <= policy.room { @queue.has_same_drops(old @queue) }

  @queue.shed(policy)
  @queue.drain(@capacity, policy.is_fair)
  @ms += 1
}

// Whether one of an activity's packets has reached the far end, and hasn't been handed over.
pub spec fn Link.has_due(self, activity: Activity) -> Bool {
  any trip in @queue.lane(activity).crossing.items() {
    trip.end() <= (@ms - crossing_ms) * @capacity
  }
}

// Delivers an activity's next packet, if that has reached the far end.
pub fn Link.deliver(edit self, activity: Activity) -> Trip? {
  claim @ms == old @ms and @capacity == old @capacity and @sent_bits() == old @sent_bits()
  claim if result is some(trip) { is_true_of(trip, activity, @queue.wire) }

  // A packet counts as delivered only by being handed over, and nothing else changes its state.
  claim every other: Activity {
    @record(other) == match result {
      some(trip) if other == activity => old @record(other).with_delivered(trip)
      else => old @record(other)
    }
  }

  claim every other: Activity {
    other == activity or identical(@queue.lane(other), old @queue.lane(other))
  }

  // It's handed over once its last bit has had time to cross, and not before.
  claim (result is not none) == old @has_due(activity)
  claim result == old @queue.lane(activity).next_to_arrive((@ms - crossing_ms) * @capacity)

  @queue.deliver(activity, (@ms - crossing_ms) * @capacity)
}

// Whatever has been done to a link, no more has come out of it than its capacity allows.
pub proof fn delivers_within_capacity(link: Link) {
  claim 8 * link.queue.lanes.sum(lane => lane.delivered_bytes) <= link.ms * link.capacity
}

// Each delivered packet blames an activity for just the bits of its that were sent during the
// wait.
pub proof fn blames_only_what_was_sent(link: Link, victim: Activity, cause: Activity) {
  claim every trip in link.record(victim).delivered {
    trip.wait.blame.on(cause)
        == link.queue.wire.tape[trip.wait.from..trip.wait.to].count_of(some(cause))
      and trip.wait.blame.total() == trip.wait.to - trip.wait.from
  }
}
