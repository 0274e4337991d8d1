// A packet, and what's written down about it as it crosses the connection.
import ../family { Activity }
import ./wire { Mark, Wait }

pub const largest_packet = 1500

// In bytes.
pub type PacketSize = Int where 1 <= it <= largest_packet

pub data Packet { activity: Activity, size: PacketSize, contents: Contents = :moment }

pub fn Packet.bits(self) -> Size { 8 * @size }

// A moment of a call or a game is never sent again. A piece of a file or a film is numbered, and
// its receiver answers with receipts.
pub type Contents = moment | piece(number: Int, sent_ms: Int) | receipt(Receipt)

// A receipt sums up everything so far, so a lost one is made good by the next.
pub data Receipt { latest: Int = -1, latest_sent_ms: Int = 0, received: Int = 0, wanted: Int = 0 }

// A packet, and the time on the wire's clock when it reached the router.
pub spec data Arrival { packet: Packet, at: Int }

// A packet in the router's queue. Tickets are handed out in order of arrival.
pub data Queued { packet: Packet, ticket: Int, mark: Mark }

pub spec fn Queued.arrival(self) -> Arrival { Arrival { packet: @packet, at: @mark.at } }

// A packet that has had its turn.
pub data Trip { packet: Packet, wait: Wait }

// When its last bit leaves the wire.
pub spec fn Trip.end(self) -> Int { @wait.to + @packet.bits() }

pub spec fn Trip.arrival(self) -> Arrival { Arrival { packet: @packet, at: @wait.from } }
