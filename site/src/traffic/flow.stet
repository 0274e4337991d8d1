// What each activity sends, from both of its ends.
import ../family { Activity }
import ../network/packet { Packet, PacketSize }
import ../settings { Direction }
import ./film { Player }
import ./transfer { Receiver, Sender, piece_size, receipt_size }

// A steady activity sends both ways on a fixed beat, whatever becomes of its packets.
pub type Habit = steady(size: PacketSize, every_ms: Int) | bulk(Direction) | streaming

pub table habit(activity: Activity) -> Habit {
  :call            => :steady(1250, 10)
  :game            => :steady(200, 20)
  :sync or :backup => :bulk(:up)
  :download        => :bulk(:down)
  :film            => :streaming
}

// Whether all that an activity sends in this direction is receipts for what it gets from the other.
pub fn sends_receipts(activity: Activity, direction: Direction) -> Bool {
  match habit(activity) {
    :steady(_, _) => false
    :bulk(way) => direction != way
    :streaming => direction == :up
  }
}

pub type Flow {
  activity: Activity,
  pub readonly is_running: Bool = false,
  sender: Sender = Sender(),
  receiver: Receiver = Receiver(),
  pub readonly player: Player = Player(),
}

pub fn Flow.new(activity: Activity) -> Flow { Flow { activity } }

pub fn Flow.set_running(edit self, is_running: Bool) {
  if is_running == @is_running { return }
  @is_running = is_running
  @sender.restart()
  @player = Player()
}

// Runs for a millisecond. `cap` limits a bulk transfer, in bytes per millisecond.
pub fn Flow.tick(edit self, now_ms: Int, cap: Int?, post: fn(Direction, Packet)) {
  if not @is_running { return }
  match habit(@activity) {
    :steady(size, every_ms) => {
      if now_ms % every_ms != 0 { return }
      for direction in Direction.all { post(direction, Packet { activity: @activity, size }) }
    }
    :bulk(direction) => @transfer(direction, now_ms, cap, post)
    :streaming => {
      if @player.tick(@receiver.is_waiting()) is some(quality) {
        @receiver.ask_for(quality.pieces())
      }

      @transfer(:down, now_ms, none, post)
    }
  }
}

fn Flow.transfer(
  edit self,
  direction: Direction,
  now_ms: Int,
  cap: Int?,
  post: fn(Direction, Packet),
) {
  activity = @activity
  @sender.tick(cap)
  while @sender.next_piece(now_ms, habit(activity) is :bulk(_)) is some(contents) {
    post(direction, Packet { activity, size: piece_size, contents })
  }

  if @receiver.next_receipt(now_ms) is some(contents) {
    post(direction.opposite(), Packet { activity, size: receipt_size, contents })
  }
}

pub fn Flow.hear(edit self, packet: Packet, now_ms: Int) {
  match packet.contents {
    :moment => {}
    :piece(number, sent_ms) => @receiver.hear(number, sent_ms)
    :receipt(receipt) => @sender.hear(receipt, now_ms)
  }
}
