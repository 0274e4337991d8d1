type Pieces = Int where 1 <= it <= 300
type OneWayMs = Int where 10 <= it <= 1500

// Joins a flow's two ends by a line that loses nothing, and carries any amount at once.
data Rig { flow: Flow, line: Deque<(Int, Packet)> = Deque(), ms: Int = 0, pieces: Int = 0 }

fn Rig.tick(edit self, one_way_ms: Int) {
  @ms += 1
  var posted = List<Packet>()
  @flow.tick(@ms, none, (_, packet) => posted.push(packet))
  for packet in posted { @line.push_back((@ms + one_way_ms, packet)) }
  while @line.first()?.0 == @ms {
    (_, packet) = @line.pop_front() else panic("the line has a packet")
    @flow.hear(packet, @ms)
    @pieces += Int(packet.contents is :piece(_, _))
  }
}

// Runs the flow until this many pieces have come, and returns how long that took.
fn Rig.deliver(edit self, pieces: Int, one_way_ms: Int) -> Int {
  (from_ms, until) = (@ms, @pieces + pieces)
  @flow.set_running(true)
  while @pieces < until and @ms - from_ms < 60_000 { @tick(one_way_ms) }
  @ms - from_ms
}

fn Rig.rest(edit self, ms: Int) {
  @flow.set_running(false)
  while not @line.is_empty() { @tick(0) }
  @ms += ms
}

test "however slow its line was and however long it was off, a transfer restarts like a new one" (
  earlier: Pieces,
  one_way_ms: OneWayMs,
  off_ms: u32,
) {
  set_time_limit(120s)
  activity = each(Activity.sync, :backup, :download, :film)
  var fresh = Rig { flow: Flow(activity) }, used = Rig { flow: Flow(activity) }
  _ = used.deliver(earlier, one_way_ms)
  used.rest(off_ms)

  // It may take one more round trip, to hear what became of its old pieces.
  expect used.deliver(100, 10) <= fresh.deliver(100, 10) + 25
}
