// What each activity sends, from both of its ends.
import ../family { Activity }
import ../network/packet { Contents, Packet, PacketSize }
import ../settings { Direction }
import ./film { Player }
import ./transfer { Receiver, Sender, piece_size, receipt_size }

pub type Beat = Int where it > 0

// A steady activity sends both ways on a fixed beat, whatever becomes of its packets.
pub type Habit = steady(size: PacketSize, every_ms: Beat) | bulk(Direction) | streaming

pub table habit(activity: Activity) -> Habit {
  :call            => :steady(1250, 10)
  :game            => :steady(200, 20)
  :sync or :backup => :bulk(:up)
  :download        => :bulk(:down)
  :film            => :streaming
}

claim habit(:call) is :steady(_, _) and habit(:game) is :steady(_, _)

// Whether all that an activity sends in this direction is receipts for what it gets from the other.
pub fn sends_receipts(activity: Activity, direction: Direction) -> Bool {
  match habit(activity) {
    :steady(_, _) => false
    :bulk(way) => direction != way
    :streaming => direction == :up
  }
}

// Every packet that an activity has sent, in each direction. This exists only for the proofs.
pub spec data Sent { up: List<Packet>, down: List<Packet> }

pub spec fn Sent.going(self, direction: Direction) -> [Packet] {
  if direction == :up { @up } else { @down }
}

pub type Flow {
  pub readonly activity: Activity,
  pub readonly is_running: Bool = false,
  sender: Sender = Sender(),
  receiver: Receiver = Receiver(),
  pub readonly player: Player = Player(),
  pub readonly sent: ProofOnly<Sent> = proof_only(Sent { up: [], down: [] }),
}

pub fn Flow.new(activity: Activity) -> Flow { Flow { activity } }

// Whether an activity has sent what it should in one millisecond. If it's off that's nothing, and a
// call or a game keeps its beat whatever the router does.
pub spec fn Flow.kept_its_habit(self, earlier: Flow, ms: Int) -> Bool {
  every direction: Direction {
    (before, after) = (earlier.sent.going(direction), @sent.going(direction))
    match habit(@activity) {
      _ if not @is_running => after == before
      :steady(size, every_ms) => after
        == before
          + if ms.floor_mod(every_ms) == 0 { [Packet { activity: @activity, size }] } else { [] }
      else => true
    }
  }
}

pub fn Flow.set_running(edit self, is_running: Bool) {
  if is_running == @is_running { return }
  @is_running = is_running
  @sender.restart()
  @player = Player()
}

// Runs for a millisecond. `cap` limits a bulk transfer, in bytes per millisecond.
pub fn Flow.tick(edit self, now_ms: Int, cap: Int?, post: fn(Direction, Packet)) {
  if not @is_running { return }
  match habit(@activity) {
    :steady(size, every_ms) => {
      if now_ms % every_ms != 0 { return }
      for direction in Direction.all { @send(direction, size, :moment, post) }
    }
    :bulk(direction) => @transfer(direction, now_ms, cap, post)
    :streaming => {
      if @player.tick(@receiver.is_waiting()) is some(quality) {
        @receiver.ask_for(quality.pieces())
      }

      @transfer(:down, now_ms, none, post)
    }
  }
}

fn Flow.transfer(
  edit self,
  direction: Direction,
  now_ms: Int,
  cap: Int?,
  post: fn(Direction, Packet),
) {
  @sender.tick(cap)
  while @sender.next_piece(now_ms, habit(@activity) is :bulk(_)) is some(contents) {
    @send(direction, piece_size, contents, post)
  }

  if @receiver.next_receipt(now_ms) is some(contents) {
    @send(direction.opposite(), receipt_size, contents, post)
  }
}

fn Flow.send(
  edit self,
  direction: Direction,
  size: PacketSize,
  contents: Contents,
  post: fn(Direction, Packet),
) {
  packet = Packet { activity: @activity, size, contents }
  @sent = proof_only(
    if direction == :up {
      Sent { ..@sent, up: @sent.up + [packet] }
    } else {
      Sent { ..@sent, down: @sent.down + [packet] }
    }
  )
  post(direction, packet)
}

pub fn Flow.hear(edit self, packet: Packet, now_ms: Int) {
  match packet.contents {
    :moment => {}
    :piece(number, sent_ms) => @receiver.hear(number, sent_ms)
    :receipt(receipt) => @sender.hear(receipt, now_ms)
  }
}
