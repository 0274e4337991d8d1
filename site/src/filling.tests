import ./settings { premium_plan }

// Two seconds in which these activities had so many Mbit/s coming down.
fn having(speeds: [(Activity, Int)]) -> Sample {
  var sample = Sample { ms: 2000 }
  for (activity, megabits) in speeds { sample.tally(:down, activity).bytes = megabits * 250_000 }
  sample
}

fn beside_the_film(sample: Sample) -> List<Filler> {
  filling_of(:film, :down, sample, premium_plan).fillers
}

test "on 100 Mbit/s, a download is named from 25, once 90 are delivered" {
  expect beside_the_film(having([(:download, 25), (:film, 65)]))
    == [Filler { activity: :download, megabits: 25.0 }]
  expect beside_the_film(having([(:download, 25), (:film, 64)])).is_empty()
  expect beside_the_film(having([(:download, 24), (:film, 66)])).is_empty()
}

test "fillers are in the family's order, and small users count toward a full line" {
  sample = having([(:download, 50), (:sync, 30), (:call, 9), (:film, 1)])
  expect beside_the_film(sample).map(filler => filler.activity) == [:sync, :download]
  expect filling_of(:film, :up, sample, premium_plan).fillers.is_empty()
}

test "nobody fills the line before anything has been measured" {
  expect beside_the_film(Sample {}).is_empty()
}
