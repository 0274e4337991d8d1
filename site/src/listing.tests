import ./family { Activity }

fn others_among(shares: [Int]) -> Int? {
  causes =
    List.filled_by(shares.size, i => Cause { activity: Activity.all[i], microseconds: shares[i] })
  listing_of(causes).others_ms
}

test "Others takes a fourth cause of a millisecond, and has even the smallest shares, rounded once" {
  expect others_among([9000, 8000, 7000, 999, 999, 999]) is none and others_among([]) is none
  expect others_among([9000, 8000, 7000, 1000]) == 1
  expect others_among([9000, 8000, 7000, 1400, 1400]) == 3
  expect others_among([9000, 8000, 7000, 1000, 400, 400]) == 2
}
