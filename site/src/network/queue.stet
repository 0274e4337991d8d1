// The router's queue for one direction, with the wire that drains it.
import ../family { Activity, activity_count }
import ./lane { Lane }
import ./packet { Arrival, Packet, Queued, Trip }
import ./turns { Lanes, Turns, next_to_drop }
import ./wire { Wire }

pub data Policy { room: Size, is_fair: Bool }

pub type Queue {
  pub readonly lanes: Lanes = [Lane(); activity_count],
  pub readonly wire: Wire = Wire(),
  // The activity whose packet is partly sent.
  pub readonly sender: Activity? = none,
  turns: Turns = Turns(),
  tickets: Int = 0,
}
  // The wire sends one packet at a time, and its tape credits each bit to the lane that sent it.
  claim every activity: Activity {
    (@lanes[Int(activity)].sending is not none) == (@sender == some(activity))
      and @lanes[Int(activity)].sent_bits == @wire.sent[Int(activity)]
  }
  claim every activity: Activity { is_accounted(@lanes[Int(activity)], activity, @wire) }
  claim every activity: Activity { is_in_order(@lanes[Int(activity)].crossing.items()) }

// Packets cross in the order that they were sent, so none that's due is stuck behind one that
// isn't.
spec fn is_in_order(trips: [Trip]) -> Bool {
  every later in 0..trips.size {
    every earlier in 0..later { trips[earlier].end() <= trips[later].end() }
  }
}

// Whether a lane holds only its own packets, the wire hasn't rested while one of them waited, and
// each finished wait is blamed on exactly what the wire carried during it.
spec fn is_accounted(lane: Lane, activity: Activity, wire: Wire) -> Bool {
  (every queued in lane.waiting.items() {
    queued.packet.activity == activity and wire.is_busy_since(queued.mark)
  })
    and (if lane.sending is some(trip) { is_true_so_far(trip, lane.unsent_bits, activity, wire) })
    and (every trip in lane.crossing.items() { is_true_of(trip, activity, wire) })
    and every trip in lane.record.delivered { is_true_of(trip, activity, wire) }
}

// A wait ends just as the packet's own bits begin on the wire.
pub spec fn is_true_of(trip: Trip, activity: Activity, wire: Wire) -> Bool {
  trip.packet.activity == activity
    and wire.bears_out(trip.wait)
    and wire.was_held_by(activity, trip.wait.to, trip.wait.to + trip.packet.bits())
}

// The same, for the packet that's still being sent.
spec fn is_true_so_far(trip: Trip, unsent_bits: Int, activity: Activity, wire: Wire) -> Bool {
  trip.packet.activity == activity
    and wire.bears_out(trip.wait)
    and wire.was_held_by(activity, trip.wait.to, wire.clock)
    and wire.clock + unsent_bits == trip.wait.to + trip.packet.bits()
}

pub fn Queue.new() -> Queue { Queue {} }

pub fn Queue.lane(self, activity: Activity) -> read Lane { @lanes[Int(activity)] }

pub spec fn Queue.load(self) -> Int { @lanes.sum(lane => lane.waiting_bytes) }

// The bits that have yet to be sent, with the rest of the packet that's on the wire.
pub spec fn Queue.backlog(self) -> Int {
  @lanes.sum(lane => 8 * lane.waiting_bytes + lane.unsent_bits)
}

pub spec fn Queue.is_idle(self) -> Bool {
  @sender is none and every lane in @lanes { lane.waiting.is_empty() }
}

// Whether no packet has been offered or delivered since an earlier state of the queue.
pub spec fn Queue.has_same_traffic(self, earlier: Queue) -> Bool {
  every activity: Activity {
    @lane(activity).record.offered == earlier.lane(activity).record.offered
      and @lane(activity).record.delivered == earlier.lane(activity).record.delivered
  }
}

pub spec fn Queue.has_same_drops(self, earlier: Queue) -> Bool {
  every activity: Activity {
    @lane(activity).record.dropped == earlier.lane(activity).record.dropped
  }
}

pub fn Queue.waiting_bytes(self) -> Int {
  claim result == @load()

  @lanes.sum(lane => lane.waiting_bytes)
}

pub fn Queue.offer(edit self, packet: Packet, policy: Policy) {
  claim identical(@wire, old @wire)
  claim @load() <= policy.room

  // A packet's wait begins now, even if it only gets in by pushing another out.
  claim @lane(packet.activity).record.offered
    == old @lane(packet.activity).record.offered + [Arrival { packet, at: @wire.clock }]

  // It's only ever dropped for want of room.
  claim if old @load() + packet.size <= policy.room {
    @lane(packet.activity).waiting.items().last() is some(queued)
      and queued.packet == packet
      and queued.mark.at == @wire.clock
  }

  @lanes[Int(packet.activity)].join(Queued { packet, ticket: @tickets, mark: @wire.mark() })
  @tickets += 1
  @shed(policy)
}

// Drops packets until the rest fit.
pub fn Queue.shed(edit self, policy: Policy) {
  claim identical(@wire, old @wire)
  claim @has_same_traffic(old self)
  claim @load() <= policy.room
  claim if old @load() <= policy.room { identical(self, old self) }

  while @waiting_bytes() > policy.room {
    activity = next_to_drop(@lanes, policy.is_fair) else return
    @drop_newest(activity)
  }
}

fn Queue.drop_newest(edit self, activity: Activity) {
  claim identical(@wire, old @wire) and @has_same_traffic(old self)

  @lanes[Int(activity)].drop_newest()
}

// Runs the wire for as long as it takes to send this many bits.
pub fn Queue.drain(edit self, bits: Size, is_fair: Bool) {
  claim @wire.clock == old @wire.clock + bits
  claim @wire.sent.sum() <= old @wire.sent.sum() + bits
  claim @wire.sent.sum() == old @wire.sent.sum() + bits or @is_idle()
  claim @backlog() + @wire.sent.sum() == old @backlog() + old @wire.sent.sum()
  claim @has_same_traffic(old self) and @has_same_drops(old self)

  var left = bits
  while left > 0 {
    invariant @wire.sent.sum() + left == old @wire.sent.sum() + bits or (left == 0 and @is_idle())

    if @sender is none { @start_next(is_fair) }
    if @sender is some(activity) {
      left -= @send(activity, left)
    } else {
      @rest(left)
      left = 0
    }
  }
}

fn Queue.start_next(edit self, is_fair: Bool) {
  proved require @sender is none
  claim identical(@wire, old @wire) and @backlog() == old @backlog()
  claim if @sender is none {
    every lane in @lanes { lane.waiting.is_empty() }
  }

  activity = @turns.next(@lanes, is_fair) else return
  @lanes[Int(activity)].start_sending(@wire)
  @sender = activity
  if is_fair {
    @turns.charge(activity.device, @lanes[Int(activity)].unsent_bits)
  }
}

// Sends as much of the current packet as `limit` allows, and returns how much that was.
fn Queue.send(edit self, activity: Activity, limit: Size) -> Size {
  proved require @sender == some(activity) and limit > 0
  claim result <= limit and @wire.clock == old @wire.clock + result
  claim @wire.sent.sum() == old @wire.sent.sum() + result and @backlog() == old @backlog() - result

  bits = min(@lanes[Int(activity)].unsent_bits, limit)
  @lanes[Int(activity)].send(bits)
  @wire.carry(activity, bits)
  if @lanes[Int(activity)].sending is none { @sender = none }
  bits
}

fn Queue.rest(edit self, bits: Size) {
  proved require @is_idle()
  claim @wire.clock == old @wire.clock + bits and @wire.sent == old @wire.sent

  @wire.rest(bits)
}

pub fn Queue.deliver(edit self, activity: Activity, left_by: Int) -> Trip? {
  claim identical(@wire, old @wire)
  claim if result is some(trip) { is_true_of(trip, activity, @wire) }

  @lanes[Int(activity)].deliver(left_by)
}
