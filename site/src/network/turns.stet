// The router's two choices: whose packet to send next, and whose to drop when the queue is full.
import ../family { Activity, Device, activity_count, device_count }
import ./lane { Lane }

pub type Lanes = [Lane; activity_count]

// Fair turns are by bits, so that a device with small packets gets as much as one with large ones.
// `used` is how far each device has got, and `level` is where the last to be served began. A device
// that was quiet rejoins at that level, so it can't save up turns.
pub type Turns { used: [Int; device_count] = [0; device_count], level: Int = 0 }

pub fn Turns.new() -> Turns { Turns {} }

fn Turns.standing(self, device: Device) -> Int { max(@used[Int(device)], @level) }

pub fn Turns.charge(edit self, device: Device, bits: Int) {
  @level = @standing(device)
  @used[Int(device)] = @level + bits
}

// Chooses the lane to send from. Among equals, the packet that came first goes first.
pub fn Turns.next(self, lanes: Lanes, is_fair: Bool) -> Activity? {
  claim match result {
    some(activity) => not lanes[Int(activity)].waiting.is_empty()
    none => every lane in lanes { lane.waiting.is_empty() }
  }

  var chosen: Activity? = none, best_standing = 0, best_ticket = 0
  for activity in Activity.all {
    oldest = lanes[Int(activity)].waiting.first() else continue
    standing = if is_fair { @standing(activity.device) } else { 0 }
    if chosen is none or (standing, oldest.ticket) < (best_standing, best_ticket) {
      (chosen, best_standing, best_ticket) = (activity, standing, oldest.ticket)
    }
  }

  chosen
}

// Chooses the lane that loses its newest packet. That's the last packet to arrive, or with fair
// turns, the last from the device that's taking the most room.
pub fn next_to_drop(lanes: Lanes, is_fair: Bool) -> Activity? {
  claim match result {
    some(activity) => not lanes[Int(activity)].waiting.is_empty()
    none => every lane in lanes { lane.waiting.is_empty() }
  }

  var chosen: Activity? = none, most_room = 0, last_ticket = 0
  for activity in Activity.all {
    newest = lanes[Int(activity)].waiting.last() else continue
    room = if is_fair { room_taken(lanes, activity.device) } else { 0 }
    if chosen is none or (room, newest.ticket) > (most_room, last_ticket) {
      (chosen, most_room, last_ticket) = (activity, room, newest.ticket)
    }
  }

  chosen
}

fn room_taken(lanes: Lanes, device: Device) -> Int {
  Activity.all.sum(activity => if activity.device == device {
    lanes[Int(activity)].waiting_bytes
  } else {
    0
  })
}
