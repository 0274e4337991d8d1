// A player on a steady line.
data Cinema { player: Player = Player(), bits_to_come: Int = 0 }

// Returns each change in what's showing.
fn Cinema.watch(edit self, seconds: Int, kilobits: Int) -> List<Quality?> {
  var shown: List<Quality?> = [@player.showing()]
  for _ in 0..seconds * 1000 {
    @bits_to_come -= kilobits
    if @player.tick(@bits_to_come > 0) is some(quality) {
      @bits_to_come = quality.kilobits * scene_ms
    }

    expect 0 <= @player.buffered_ms() <= full_buffer_ms
    if shown.last() != some(@player.showing()) { shown.push(@player.showing()) }
  }

  shown
}

expect Quality.highest.pieces() == 2500 and Quality.lowest.pieces() == 125

test "on a fast line a film climbs to 4K, and fills its buffer" {
  var cinema = Cinema {}
  expect cinema.watch(20, 50_000) == [none, :lowest, :high, :highest]
  expect cinema.player.buffered_ms() > 13_000
}

test "when the line slows, the buffer drains and the picture gets worse, without a stop" {
  var cinema = Cinema {}
  _ = cinema.watch(20, 50_000)
  shown = cinema.watch(60, 5000)
  expect shown.has(:fair) and not shown.has(none)
  expect cinema.player.buffered_ms() < 12_000
}

test "when nothing comes, the film plays what it has and stops" {
  var cinema = Cinema {}
  _ = cinema.watch(20, 50_000)
  expect cinema.watch(20, 0) == [:highest, none]
  expect cinema.player.buffered_ms() == 0
}
