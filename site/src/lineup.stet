// Where each waiting packet stands, for the picture of a queue.
import ./family { Activity, device_count }
import ./network/link { Link }

// With fair turns each device has a row, and otherwise all are in row 0. What's ahead is counted
// within the row.
pub data Place {
  activity: Activity,
  size: Int,
  queued_ms: Int,
  row: Int,
  bytes_ahead: Int,
  packets_ahead: Int,
}

pub fn lineup(link: Link, is_fair: Bool) -> List<Place> {
  var arrivals = List<(Int, Place)>()
  for lane in link.queue.lanes {
    for queued in lane.waiting.items() {
      activity = queued.packet.activity
      row = if is_fair { Int(activity.device) } else { 0 }
      queued_ms = queued.mark.at / link.capacity
      arrivals.push(
        (
          queued.ticket,
          Place {
            activity,
            size: queued.packet.size,
            queued_ms,
            row,
            bytes_ahead: 0,
            packets_ahead: 0,
          },
        )
      )
    }
  }

  arrivals.sort_by(arrival => arrival.0)
  var places = List<Place>(), bytes = [0; device_count], packets = [0; device_count]
  for (_, place) in arrivals {
    places.push(Place { ..place, bytes_ahead: bytes[place.row], packets_ahead: packets[place.row] })
    bytes[place.row] += place.size
    packets[place.row] += 1
  }

  places
}

// Picks one packet of the call to follow through the queue, or one of the game if there's no call.
// In a short line it would be gone before anyone saw it.
pub fn to_follow(places: [Place]) -> Place? {
  for activity in [Activity.call, Activity.game] {
    if places.count(place => place.activity == activity) < 10 { continue }
    return try places.first_where(
      place => place.activity == activity and place.queued_ms % 500 == 0
    )
  }

  none
}
