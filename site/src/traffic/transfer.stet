// The two ends of a file transfer. They learn of each other only through packets. A lane never
// reorders those, so a gap in the numbers is a loss, which is made up for by sending one more.
import ../network/packet { Contents, Receipt, largest_packet }
import ./window { SendWindow }

pub const piece_size = largest_packet
pub const receipt_size = 64

const receipt_gap_ms = 4
const reminder_ms = 250
const least_patience_ms = 1000
const guessed_round_trip_ms = 50.0

pub type Sender {
  window: SendWindow = SendWindow(),
  next_number: Int = 0,
  heard: Receipt = Receipt {},
  heard_ms: Int = 0,
  round_trip_ms: F64 = guessed_round_trip_ms,
  // Pieces before this number aren't timed, since their receipt may have sat out a stop.
  timed_from: Int = 0,
  // The window has already backed off for any loss before this number.
  forgiven_until: Int = 0,
  // The bytes that may be sent now. Saving them up spreads a window over its round trip.
  allowance: F64 = 0.0,
}

pub fn Sender.new() -> Sender { Sender {} }

// Begins again, knowing nothing of the line. The numbers carry on, since old packets may still be
// on their way.
pub fn Sender.restart(edit self) {
  @window = SendWindow()
  @round_trip_ms = guessed_round_trip_ms
  @timed_from = @next_number
  @forgiven_until = @next_number
}

fn Sender.unanswered(self) -> Int { @next_number - @heard.latest - 1 }

// Call this once a millisecond. `cap` is the most that it may send in each, in bytes.
pub fn Sender.tick(edit self, cap: Int?) {
  haste = if @window.is_doubling() { 2.0 } else { 1.25 }
  var pace = haste * @window.size * F64(piece_size) / @round_trip_ms
  if cap is some(bytes) { pace = min(pace, F64(bytes)) }
  @allowance = min(@allowance, F64(piece_size)) + pace
}

// Returns a piece if one may be sent now. An endless transfer doesn't wait to be asked for more.
pub fn Sender.next_piece(edit self, now_ms: Int, is_endless: Bool) -> Contents? {
  if @allowance < F64(piece_size) { return none }
  is_wanted = is_endless or @heard.received + @unanswered() < @heard.wanted
  has_room = F64(@unanswered()) < @window.size
  if not (is_wanted and has_room) and not @has_lost_touch(now_ms) { return none }

  if @unanswered() == 0 or @has_lost_touch(now_ms) { @heard_ms = now_ms }
  @allowance -= F64(piece_size)
  @next_number += 1
  :piece(@next_number - 1, now_ms)
}

// If the last pieces were all lost, no receipt will say so, and it takes one more to find out.
fn Sender.has_lost_touch(self, now_ms: Int) -> Bool {
  silence = now_ms - @heard_ms
  @unanswered() > 0 and silence > least_patience_ms and F64(silence) > 2.0 * @round_trip_ms
}

pub fn Sender.hear(edit self, receipt: Receipt, now_ms: Int) {
  arrived = receipt.received - @heard.received
  if arrived > 0 {
    @heard_ms = now_ms
    if receipt.latest >= @timed_from {
      @round_trip_ms += (F64(now_ms - receipt.latest_sent_ms) - @round_trip_ms) / 8.0
    }

    is_news = @heard.latest + 1 >= @forgiven_until
    if receipt.latest - @heard.latest > arrived and is_news {
      @window.back_off(now_ms)
      @forgiven_until = @next_number
    } else if is_news and F64(@unanswered()) * 2.0 > @window.size {
      // A window that's mostly unused has learned nothing about the line, so it doesn't grow.
      @window.grow(arrived, now_ms)
    }
  }

  @heard = receipt
}

pub type Receiver {
  pub readonly receipt: Receipt = Receipt {},
  has_news: Bool = false,
  answered_ms: Int = 0,
}

pub fn Receiver.new() -> Receiver { Receiver {} }

pub fn Receiver.hear(edit self, number: Int, sent_ms: Int) {
  @receipt.latest = number
  @receipt.latest_sent_ms = sent_ms
  @receipt.received += 1
  @has_news = true
}

// Asks for this many pieces, in place of any that haven't come yet.
pub fn Receiver.ask_for(edit self, pieces: Int) {
  @receipt.wanted = @receipt.received + pieces
  @has_news = true
}

pub fn Receiver.is_waiting(self) -> Bool { @receipt.received < @receipt.wanted }

// A receiver that's still waiting repeats itself now and then, in case its request was dropped.
pub fn Receiver.next_receipt(edit self, now_ms: Int) -> Contents? {
  quiet_ms = now_ms - @answered_ms
  is_due = if @has_news {
    quiet_ms >= receipt_gap_ms
  } else {
    @is_waiting() and quiet_ms >= reminder_ms
  }

  if not is_due { return none }

  (@has_news, @answered_ms) = (false, now_ms)
  :receipt(@receipt)
}
