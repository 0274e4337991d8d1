test "loss is told in the direction that lost the larger share, and a tie is up" {
  up = Tally { dropped: 2, delivered: 18 }
  expect worse_loss(up, Tally { dropped: 4, delivered: 37 }).direction == :up
  expect worse_loss(up, Tally { dropped: 4, delivered: 36 }).direction == :up
  expect worse_loss(up, Tally { dropped: 1, delivered: 8 }).direction == :down
  expect worse_loss(Tally {}, up).direction == :down and worse_loss(up, Tally {}).direction == :up
}
