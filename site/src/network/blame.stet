// An account of a wait: how many bits of each activity were sent while it lasted.
import ../family { Activity, activity_count }

pub data Blame { bits: [Size; activity_count] = [0; activity_count] }

pub fn Blame.on(self, activity: Activity) -> Int { @bits[Int(activity)] }

pub fn Blame.total(self) -> Int { @bits.sum() }

pub fn Blame.add(edit self, other: Blame) {
  claim every activity: Activity { @on(activity) == old @on(activity) + other.on(activity) }

  for i in 0..activity_count { @bits[i] += other.bits[i] }
}
