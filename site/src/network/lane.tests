import ./packet { Packet }

fn counts(lane: Lane) -> (Int, Int, Int, Int) {
  (lane.offered, lane.delivered, lane.dropped, lane.on_its_way())
}

test "a packet is on its way until it's dropped, or has been sent whole and has crossed" {
  var lane = Lane()
  wire = Wire()
  for size in [1000, 700] {
    lane.join(Queued { packet: Packet { activity: :call, size }, ticket: 0, mark: wire.mark() })
  }

  expect counts(lane) == (2, 0, 0, 2)

  lane.drop_newest()
  expect counts(lane) == (2, 0, 1, 1) and lane.waiting_bytes == 1000

  lane.start_sending(wire)
  lane.send(7999)
  expect lane.deliver(40_000) is none
  lane.send(1)
  expect lane.deliver(7999) is none and counts(lane) == (2, 0, 1, 1)
  expect lane.deliver(8000)?.packet.size == 1000
  expect counts(lane) == (2, 1, 1, 0)
}
