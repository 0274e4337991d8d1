// The last minute, as columns and stretches to draw. Column 0 is a minute ago.
import ./family { Activity, activity_count }
import ./history { Sample, kept_samples }
import ./reading { reading_of, share_of }
import ./settings { Plan, Settings }

pub type Samples = Deque<Frozen<Sample>>

// One sample's wait, in microseconds for each cause.
pub data Column { at: Int, waits: [Int; activity_count] }

pub fn columns(samples: Samples, activity: Activity, plan: Plan) -> List<Column> {
  claim result.size == samples.size
  claim every i, column in result {
    column.at == kept_samples - samples.size + i
      and are_its_waits(column.waits, activity, samples[i], plan)
  }

  List.filled_by(samples.size, i => Column {
    at: kept_samples - samples.size + i,
    waits: waits_in(samples[i], activity, plan),
  })
}

spec fn are_its_waits(
  waits: [Int; activity_count],
  activity: Activity,
  sample: Sample,
  plan: Plan,
) -> Bool {
  every cause: Activity {
    waits[Int(cause)]
      == share_of(cause, sample.tally(:up, activity), sample.tally(:down, activity), plan)
  }
}

fn waits_in(sample: Sample, activity: Activity, plan: Plan) -> [Int; activity_count] {
  claim are_its_waits(result, activity, sample, plan)

  var waits = [0; activity_count]
  causes = reading_of(activity, sample, plan).causes
  for at, cause in causes {
    invariant every other: Activity {
      waits[Int(other)]
        == if causes[..at].count(done => done.activity == other) == 0 {
          0
        } else {
          share_of(other, sample.tally(:up, activity), sample.tally(:down, activity), plan)
        }
    }

    waits[Int(cause.activity)] = cause.microseconds
  }

  waits
}

// A round number of milliseconds for the top of the chart.
pub fn ceiling_ms(columns: [Column]) -> Int {
  claim every column in columns { column.waits.sum() <= result * 1000 }

  var longest = 1
  for column in columns { longest = max(longest, column.waits.sum()) }
  step_ms = if longest <= 200_000 { 50 } else { 500 }
  longest.ceil_div(step_ms * 1000) * step_ms
}

// Columns in a row that have the same value.
pub data Stretch<T> { from: Int, to: Int, value: T }

fn stretches<T: Equal + Owned + Copy>(
  samples: Samples,
  value_of: fn(Sample) -> T,
) -> List<Stretch<T>> {
  var found = List<Stretch<T>>()
  for i in 0..samples.size {
    (at, value) = (kept_samples - samples.size + i, value_of(samples[i]))
    if edit found.last() is some(last) and last.value == value {
      last.to = at + 1
    } else {
      found.push(Stretch { from: at, to: at + 1, value })
    }
  }

  found
}

pub fn times_running(samples: Samples, activity: Activity) -> List<Stretch<Bool>> {
  stretches(samples, sample => sample.running_ms[Int(activity)] > 0)
    .filter(stretch => stretch.value)
}

pub fn settings_used(samples: Samples) -> List<Stretch<Settings>> {
  stretches(samples, sample => sample.settings)
}
