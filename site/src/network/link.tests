import random
import ../family { Device, activity_count, device_count }

type Small = Int where 1 <= it <= 40
type Step = send(Activity, Small) | tick | resize(Small) | switch_turns

// These aren't whole numbers of bytes, so a millisecond can end partway through one. The faster
// sends more in a millisecond than the shorter queues hold.
const slow_capacity = 55
const fast_capacity = 355

// A slow, plain model of the router. It keeps one list in order of arrival, moves one bit at a
// time, and charges that bit to every packet that's waiting.
data Passenger {
  activity: Activity,
  size: Int,
  sent: Int = 0,
  blame: [Size; activity_count] = [0; activity_count],
  due_ms: Int = 0,
}

data Model {
  capacity: Capacity,
  room: Size,
  is_fair: Bool,
  ms: Int = 0,
  // How many of this millisecond's bits have gone by.
  elapsed: Int = 0,
  waiting: List<Passenger> = [],
  sending: Passenger? = none,
  crossing: List<Passenger> = [],
  dropped: List<Passenger> = [],
  // How many bytes the others may send before it's each device's turn again.
  leads: [Int; device_count] = [0; device_count],
}

fn Model.bytes_of(self, device: Device) -> Int {
  @waiting.filter(passenger => passenger.activity.device == device).sum(passenger => passenger.size)
}

fn Model.load(self) -> Int { @waiting.sum(passenger => passenger.size) }

fn Model.shed(edit self) {
  while @load() > @room {
    most = Device.all.map(device => @bytes_of(device)).max() else 0
    at = @waiting.find_last_where(
      passenger => not @is_fair or @bytes_of(passenger.activity.device) == most
    ) else panic("an empty queue is too full")
    @dropped.push(@waiting.remove(at))
  }
}

// With fair turns, everyone's lead runs down until someone who's waiting has none.
fn Model.choose(edit self) -> Passenger {
  if not @is_fair { return @waiting.remove(0) }
  loop {
    if @waiting.find_where(passenger => @leads[Int(passenger.activity.device)] == 0) is some(at) {
      chosen = @waiting.remove(at)
      @leads[Int(chosen.activity.device)] = chosen.size
      return chosen
    }

    for edit lead in @leads { lead = max(lead - 1, 0) }
  }
}

fn Model.send_bit(edit self) {
  @elapsed += 1
  if @sending is none and not @waiting.is_empty() { @sending = @choose() }
  var passenger = @sending.take() else return
  for edit other in @waiting { other.blame[Int(passenger.activity)] += 1 }
  passenger.sent += 1
  passenger.due_ms = @ms + 1 + 12
  if passenger.sent == 8 * passenger.size {
    @crossing.push(passenger)
  } else {
    @sending = passenger
  }
}

fn take_step(edit link: Link, edit model: Model, step: Step) {
  policy = Policy { room: model.room, is_fair: model.is_fair }
  match step {
    :send(activity, size) => {
      link.offer(Packet { activity, size }, policy)

      // A packet that doesn't fit comes later, when the rest of the millisecond is 80% of the
      // queue.
      if model.load() + size > model.room {
        while 100 * (model.capacity - model.elapsed) > 80 * 8 * model.room { model.send_bit() }
      }

      model.waiting.push(Passenger { activity, size })
      model.shed()
    }
    :tick => {
      link.tick(policy)
      model.shed()
      while model.elapsed < model.capacity { model.send_bit() }
      (model.ms, model.elapsed) = (model.ms + 1, 0)
    }
    :resize(room) => model.room = room * 5
    :switch_turns => model.is_fair = not model.is_fair
  }
}

// After every step, the same packets have to have arrived, been dropped and be waiting.
fn expect_as_modeled(steps: [Step], is_fair: Bool) {
  capacity: Capacity = each(slow_capacity, fast_capacity)
  var link = Link(capacity), model = Model { capacity, room: 100, is_fair }
  for step in steps + List.filled(60, Step.tick) {
    take_step(edit link, edit model, step)
    for activity in Activity.all {
      for expected in model.crossing {
        if expected.activity != activity or expected.due_ms > model.ms { continue }
        trip = link.deliver(activity) else panic("a packet wasn't delivered")
        expect trip.packet.size == expected.size and trip.wait.blame.bits == expected.blame
      }

      expect link.deliver(activity) is none
      lane = link.queue.lane(activity)
      expect lane.dropped == model.dropped.count(passenger => passenger.activity == activity)
      expect lane.waiting.items().map(queued => Int(queued.packet.size))
        == model.waiting
          .filter(passenger => passenger.activity == activity)
          .map(passenger => passenger.size)
    }

    now_ms = model.ms
    model.crossing.retain(passenger => passenger.due_ms > now_ms)
  }

  expect link.queue.lanes.all(lane => lane.on_its_way() == 0)
}

test "the router delivers, drops and blames as a bit-by-bit model does" (steps: List<Step>) {
  expect_as_modeled(steps, each(false, true))
}

// Generated lists are short, and seldom have ties or a queue that stays full while turns are
// switched on and off.
test "it does so over a long, crowded run too" (seed: u16, is_fair: Bool) {
  set_time_limit(120s)
  var chance = random.new(seed), steps = List<Step>()
  sizes: List<Small> = [2, 4, 4, 8, 13, 40]
  for _ in 0..300 {
    steps.push(match chance.below(40) {
      0 => :switch_turns
      1 => :resize(sizes[chance.below(sizes.size)])
      2..=19 => :tick
      else => :send(Activity.all[chance.below(activity_count)], sizes[chance.below(sizes.size)])
    })
  }

  expect_as_modeled(steps, is_fair)
}

// This doesn't use the model, which could share a mistake about what's fair.
test "whatever came before, fair turns keep a lone packet behind only a few of each other device's" (
  earlier: List<Step>,
  backlog: List<(Activity, Small)>,
) {
  var link = Link(slow_capacity)
  var model = Model { capacity: slow_capacity, room: 100, is_fair: true }
  for step in earlier {
    if step is not :send(:game, _) { take_step(edit link, edit model, step) }
  }

  policy = Policy { room: 1_000_000, is_fair: true }
  for _ in 0..10 {
    for (activity, size) in backlog {
      if activity != :game { link.offer(Packet { activity, size }, policy) }
    }
  }

  link.offer(Packet { activity: :game, size: 40 }, policy)
  for _ in 0..60 { link.tick(policy) }
  blame = link.deliver(:game)?.wait.blame else panic("the game's packet was held up")

  // That's what's left of the packet on the wire, and then a turn for each of four devices.
  expect blame.total() < 5 * 40 * 8
}

test "a packet arrives after its own time on the wire and the crossing, and no sooner" {
  policy = Policy { room: 10_000, is_fair: false }
  var link = Link(4000)
  link.offer(Packet { activity: :call, size: 1500 }, policy)
  while link.deliver(:call) is none { link.tick(policy) }
  expect link.ms == 3 + 12
}

test "the largest queue accounts for every packet, when it's full and beyond" {
  policy = Policy { room: 1_024_000, is_fair: each(false, true) }
  var link = Link(100_000)
  for _ in 0..700 { link.offer(Packet { activity: :backup, size: 1500 }, policy) }
  for _ in 0..100 { link.tick(policy) }
  while link.deliver(:backup) is not none {}
  lane = link.queue.lane(:backup)
  expect (lane.offered, lane.delivered, lane.dropped) == (700, 682, 18)
}
