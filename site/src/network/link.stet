// One direction of the connection: a queue that's drained at a fixed rate, a millisecond at a time.
import ../family { Activity }
import ./lane { Record }
import ./packet { Arrival, Packet, Trip }
import ./queue { Policy, Queue, is_true_of }

// How long a packet takes to cross the Internet, once it has left the wire.
pub const crossing_ms = 12

// The most of a queue that one millisecond's burst is left to fill. In the shortest queue, the
// fifth that's over has room for two more packets.
const most_burst_percent = 80

// Bits per millisecond. A megabit a second is 1,000.
pub type Capacity = Int where 1 <= it <= 8_000_000

pub type Link {
  pub readonly capacity: Capacity,
  pub readonly ms: Int = 0,
  pub readonly queue: Queue = Queue(),
}
  // The wire is somewhere in the millisecond that's under way.
  claim @ms * @capacity <= @queue.wire.clock <= (@ms + 1) * @capacity

pub fn Link.new(capacity: Capacity) -> Link {
  claim result.capacity == capacity and result.ms == 0

  Link { capacity }
}

pub spec fn Link.sent_bits(self) -> Int { @queue.wire.sent.sum() }

pub spec fn Link.record(self, activity: Activity) -> Record { @queue.lane(activity).record }

// How much of this millisecond the wire has yet to run, in bits.
fn Link.bits_left(self) -> Size { (@ms + 1) * @capacity - @queue.wire.clock }

// Whether the wire has run for just its whole milliseconds.
pub spec fn Link.is_between_ticks(self) -> Bool { @queue.wire.clock == @ms * @capacity }

pub fn Link.offer(edit self, packet: Packet, policy: Policy) {
  claim @ms == old @ms and @capacity == old @capacity

  // Any time that the wire runs for now is taken from this millisecond's.
  claim @sent_bits() - old @sent_bits() <= old @bits_left() - @bits_left()

  // However full the queue is, the packet is taken in. The wire may run first to make way for it,
  // and its wait begins after that.
  claim every activity: Activity {
    @record(activity).offered
      == old @record(activity).offered
        + if activity == packet.activity { [Arrival { packet, at: @queue.wire.clock }] } else { [] }
  }

  claim every activity: Activity {
    @record(activity).delivered == old @record(activity).delivered
  }

  claim @queue.load() <= policy.room
  claim if old @queue.load() + packet.size <= policy.room { @queue.has_same_drops(old @queue) }

  // Nor is anything dropped that the line has the speed to send before this millisecond is over.
  claim if packet.size <= policy.room and old @queue.backlog() + packet.bits() <= old @bits_left() {
    @queue.has_same_drops(old @queue)
  }

  @make_way(packet, policy)
  @queue.offer(packet, policy)
}

// A millisecond's packets are all offered at its start, though they'd really be spread through it,
// and a fast line can send more in that time than a short queue holds. So before a packet is turned
// away, the wire runs on until the rest of the millisecond would fill only `most_burst_percent` of
// the queue. Up to 102.4 Mbit/s, or with 32 kB or more, a whole millisecond is no more than that,
// and this does nothing.
fn Link.make_way(edit self, packet: Packet, policy: Policy) {
  claim @ms == old @ms and @capacity == old @capacity
  claim @sent_bits() - old @sent_bits() <= old @bits_left() - @bits_left()
  claim @queue.has_same_traffic(old @queue) and @queue.has_same_drops(old @queue)
  claim if old @queue.load() + packet.size <= policy.room { identical(self, old self) }
  claim if packet.size <= policy.room and old @queue.backlog() + packet.bits() <= old @bits_left() {
    @queue.load() + packet.size <= policy.room
  }

  burst_bits = 8 * policy.room * most_burst_percent / 100

  // This return is only for speed, since `early_bits` wouldn't be positive. Every packet comes
  // through here, and working that out each time cost about 2% on 200/50.
  if @capacity <= burst_bits { return }

  early_bits = @bits_left() - burst_bits
  if early_bits > 0 and @queue.waiting_bytes() + packet.size > policy.room {
    @queue.drain(early_bits, policy.is_fair)
  }
}

pub fn Link.tick(edit self, policy: Policy) {
  claim @ms == old @ms + 1 and @capacity == old @capacity and @is_between_ticks()

  // No millisecond sends more than the capacity, so a quiet spell can't be spent later as a burst.
  claim @sent_bits() - old @sent_bits() <= old @bits_left() <= @capacity

  // Nor does it send less while there's anything left to send.
  claim @sent_bits() - old @sent_bits() == old @bits_left() or @queue.is_idle()

  claim @queue.has_same_traffic(old @queue)
  claim if old @queue.load() <= policy.room { @queue.has_same_drops(old @queue) }

  @queue.shed(policy)
  @queue.drain(@bits_left(), policy.is_fair)
  @ms += 1
}

// Whether one of an activity's packets has reached the far end, and hasn't been handed over.
pub spec fn Link.has_due(self, activity: Activity) -> Bool {
  any trip in @queue.lane(activity).crossing.items() {
    trip.end() <= (@ms - crossing_ms) * @capacity
  }
}

// Delivers an activity's next packet, if that has reached the far end.
pub fn Link.deliver(edit self, activity: Activity) -> Trip? {
  claim @ms == old @ms and @capacity == old @capacity and @sent_bits() == old @sent_bits()
  claim if result is some(trip) { is_true_of(trip, activity, @queue.wire) }

  // A packet counts as delivered only by being handed over, and nothing else changes its state.
  claim every other: Activity {
    @record(other) == match result {
      some(trip) if other == activity => old @record(other).with_delivered(trip)
      else => old @record(other)
    }
  }

  claim every other: Activity {
    other == activity or identical(@queue.lane(other), old @queue.lane(other))
  }

  // It's handed over once its last bit has had time to cross, and not before.
  claim (result is not none) == old @has_due(activity)
  claim result == old @queue.lane(activity).next_to_arrive((@ms - crossing_ms) * @capacity)

  @queue.deliver(activity, (@ms - crossing_ms) * @capacity)
}

// Whatever has been done to a link, no more has come out of it than its capacity allows.
pub proof fn delivers_within_capacity(link: Link) {
  spec delivered_bits = 8 * link.queue.lanes.sum(lane => lane.delivered_bytes)
  claim delivered_bits <= link.queue.wire.clock
  claim if link.is_between_ticks() { delivered_bits <= link.ms * link.capacity }
}

// Each delivered packet blames an activity for just the bits of its that were sent during the
// wait.
pub proof fn blames_only_what_was_sent(link: Link, victim: Activity, cause: Activity) {
  claim every trip in link.record(victim).delivered {
    trip.wait.blame.on(cause)
        == link.queue.wire.tape[trip.wait.from..trip.wait.to].count_of(some(cause))
      and trip.wait.blame.total() == trip.wait.to - trip.wait.from
  }
}
