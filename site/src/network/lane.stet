// One activity's packets in one direction. Each waits in the queue, is sent over the wire, crosses
// the Internet and is delivered, unless the router drops it first.
import ./fifo { Fifo }
import ./packet { Arrival, Queued, Trip }
import ./wire { Wire }

// Every packet that the lane has seen. This exists only for the proofs.
pub spec data Record { offered: List<Arrival>, delivered: List<Trip>, dropped: List<Arrival> }

pub spec fn Record.with_delivered(self, trip: Trip) -> Record {
  Record { ..self, delivered: @delivered + [trip] }
}

pub type Lane {
  pub readonly waiting: Fifo<Queued> = Fifo(),
  pub readonly waiting_bytes: Int = 0,
  pub readonly sending: Trip? = none,
  pub readonly unsent_bits: Int = 0,
  pub readonly crossing: Fifo<Trip> = Fifo(),
  pub readonly offered: Int = 0,
  pub readonly delivered: Int = 0,
  pub readonly dropped: Int = 0,
  pub readonly sent_bits: Int = 0,
  pub readonly delivered_bytes: Int = 0,
  pub readonly record: ProofOnly<Record> =
    proof_only(Record { offered: [], delivered: [], dropped: [] }),
}
  // Every packet is delivered, dropped or still on its way. None is lost, doubled or made up,
  // and wherever it has got to, its wait is counted from the moment when it was offered.
  claim every arrival: Arrival {
    @record.offered.count_of(arrival)
      == @record.delivered.count(trip => trip.arrival() == arrival)
        + @record.dropped.count_of(arrival)
        + @crossing.items().count(trip => trip.arrival() == arrival)
        + Int(@sending is some(trip) and trip.arrival() == arrival)
        + @waiting.items().count(queued => queued.arrival() == arrival)
  }
  // The counts that the page shows are those of the record, and they add up.
  claim @offered == @record.offered.size and @dropped == @record.dropped.size
  claim @delivered == @record.delivered.size
  claim @delivered_bytes == @record.delivered.sum(trip => trip.packet.size)
  claim @offered
    == @delivered + @dropped + @crossing.size() + Int(@sending is not none) + @waiting.size()
  // Nothing is delivered until all of its bits have been sent.
  claim match @sending {
    some(trip) => 0 < @unsent_bits <= trip.packet.bits()
    none => @unsent_bits == 0
  }
  claim @sent_bits + @unsent_bits
    == 8 * (@delivered_bytes + @crossing.items().sum(trip => trip.packet.size)) + match @sending {
      some(trip) => trip.packet.bits()
      none => 0
    }
  claim 8 * @delivered_bytes <= @sent_bits
  claim @waiting_bytes == @waiting.items().sum(queued => queued.packet.size)

pub fn Lane.new() -> Lane { Lane {} }

pub fn Lane.on_its_way(self) -> Int {
  claim @offered == @delivered + @dropped + result

  @waiting.size() + Int(@sending is not none) + @crossing.size()
}

pub fn Lane.join(edit self, take queued: Queued) {
  claim @waiting.items() == old @waiting.items() + [queued]
  claim @waiting_bytes == old @waiting_bytes + queued.packet.size

  @record = proof_only(Record { ..@record, offered: @record.offered + [queued.arrival()] })
  @offered += 1
  @waiting_bytes += queued.packet.size
  @waiting.push_back(queued)
}

pub fn Lane.drop_newest(edit self) {
  queued = @waiting.pop_back() else return
  @record = proof_only(Record { ..@record, dropped: @record.dropped + [queued.arrival()] })
  @dropped += 1
  @waiting_bytes -= queued.packet.size
}

// Puts the oldest waiting packet on the wire, with the account of what it waited for.
pub fn Lane.start_sending(edit self, wire: Wire) {
  proved require @sending is none
  proved require every queued in @waiting.items() { wire.is_busy_since(queued.mark) }

  // The wait that's accounted for is this packet's own, from when it joined until now.
  claim if old @waiting.first() is some(queued) {
    @sending is some(trip)
      and trip.packet == queued.packet
      and trip.wait.from == queued.mark.at
      and trip.wait.to == wire.clock
  }

  Queued { packet, mark, .. } = @waiting.pop_front() else return
  @waiting_bytes -= packet.size
  @unsent_bits = packet.bits()
  @sending = Trip { packet, wait: wire.wait_since(mark) }
}

pub fn Lane.send(edit self, bits: Int) {
  require 0 < bits <= @unsent_bits

  @sent_bits += bits
  @unsent_bits -= bits

  // In this page's profile, `@sending.take()` here took a sixth of the simulation's time.
  if @unsent_bits == 0 and @sending is some(trip) {
    @crossing.push_back(trip)
    @sending = none
  }
}

// The oldest packet that's crossing, if its last bit had left the wire by the time `left_by`.
pub spec fn Lane.next_to_arrive(self, left_by: Int) -> Trip? {
  trip = try @crossing.items().first()
  if trip.end() <= left_by { trip } else { none }
}

// Delivers the next packet, if its last bit had left the wire by the time `left_by`.
pub fn Lane.deliver(edit self, left_by: Int) -> Trip? {
  // A packet counts as delivered only by being handed over.
  claim match result {
    some(trip) => @record.delivered == old @record.delivered + [trip]
    none => @record.delivered == old @record.delivered
  }

  next = try @crossing.first()
  if next.wait.to + next.packet.bits() > left_by { return none }

  trip = try @crossing.pop_front()
  @record = proof_only(Record { ..@record, delivered: @record.delivered + [trip] })
  @delivered += 1
  @delivered_bytes += trip.packet.size
  trip
}
