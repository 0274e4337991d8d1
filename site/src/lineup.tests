import ./network/packet { Packet }
import ./settings { Settings }

fn positions(is_fair: Bool) -> List<(Activity, Int, Int, Int)> {
  var link = Link(5000)
  for (activity, size) in [(Activity.backup, 1500), (:call, 1250), (:backup, 1400), (:sync, 1000)] {
    link.offer(Packet { activity, size }, Settings {}.policy())
  }

  lineup(link, is_fair)
    .map(place => (place.activity, place.row, place.bytes_ahead, place.packets_ahead))
}

test "in one line, packets stand in the order that they came" {
  expect positions(false)
    == [(:backup, 0, 0, 0), (:call, 0, 1500, 1), (:backup, 0, 2750, 2), (:sync, 0, 4150, 3)]
}

test "with fair turns, a packet stands behind only those of its own device" {
  expect positions(true)
    == [(:backup, 1, 0, 0), (:call, 0, 0, 0), (:backup, 1, 1500, 1), (:sync, 0, 1250, 1)]
}
