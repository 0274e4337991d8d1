import ../family { activity_count }

type Small = Int where 1 <= it <= 40
type Step = send(Activity, Small) | tick | resize(Small)

const capacity = 7

// A slow, plain model of a shared queue. It moves one byte at a time, and charges that byte to
// every packet that's waiting.
data Passenger {
  activity: Activity,
  size: Int,
  sent: Int = 0,
  blame: [Size; activity_count] = [0; activity_count],
}

data Model {
  waiting: List<Passenger> = [],
  sending: Passenger? = none,
  done: List<Passenger> = [],
  dropped: List<Passenger> = [],
}

fn Model.shed(edit self, room: Int) {
  while @waiting.sum(passenger => passenger.size) > room {
    @dropped.push(@waiting.remove(@waiting.size - 1))
  }
}

fn Model.send_byte(edit self) {
  if @sending is none and not @waiting.is_empty() { @sending = @waiting.remove(0) }
  var passenger = @sending.take() else return
  for edit other in @waiting { other.blame[Int(passenger.activity)] += 1 }
  passenger.sent += 1
  if passenger.sent == passenger.size { @done.push(passenger) } else { @sending = passenger }
}

test "a shared queue delivers, drops and blames as a byte-by-byte model does" (steps: List<Step>) {
  var link = Link(capacity), model = Model {}, policy = Policy { room: 100, is_fair: false }
  for step in steps + List.filled(60, Step.tick) {
    match step {
      :send(activity, size) => {
        link.offer(Packet { activity, size }, policy)
        model.waiting.push(Passenger { activity, size })
        model.shed(policy.room)
      }
      :tick => {
        link.tick(policy)
        model.shed(policy.room)
        for _ in 0..capacity { model.send_byte() }
      }
      :resize(room) => policy.room = room * 5
    }
  }

  for activity in Activity.all {
    for expected in model.done.filter(passenger => passenger.activity == activity) {
      trip = link.deliver(activity) else panic("a packet wasn't delivered")
      expect trip.packet.size == expected.size and trip.wait.blame.bytes == expected.blame
    }

    lane = link.queue.lane(activity)
    expect lane.dropped == model.dropped.count(passenger => passenger.activity == activity)
    expect lane.on_its_way() == 0
  }
}

test "a packet arrives after its own time on the wire and the crossing, and no sooner" {
  policy = Policy { room: 10_000, is_fair: false }
  var link = Link(500)
  link.offer(Packet { activity: :call, size: 1500 }, policy)
  while link.deliver(:call) is none { link.tick(policy) }
  expect link.ms == 3 + 12
}

test "the largest queue accounts for every packet, when it's full and beyond" {
  policy = Policy { room: 1_024_000, is_fair: each(false, true) }
  var link = Link(12_500)
  for _ in 0..700 { link.offer(Packet { activity: :backup, size: 1500 }, policy) }
  for _ in 0..100 { link.tick(policy) }
  while link.deliver(:backup) is not none {}
  lane = link.queue.lane(:backup)
  expect (lane.offered, lane.delivered, lane.dropped) == (700, 682, 18)
}
