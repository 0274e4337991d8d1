// The wire that leaves a queue. It carries one bit at a time, so its clock counts in bits, and a
// wait can be shared out among the activities exactly, with no rounding. Bytes wouldn't do, since a
// line of 2.5 Mbit/s carries 312 and a half of them in a millisecond.
import ../family { Activity, activity_count }
import ./blame { Blame }

// `tape` says whose bit was on the wire at each moment, and has none where the wire was idle. It
// exists only for the proofs. The page keeps just the running totals in `sent`.
pub type Wire {
  pub readonly clock: Int = 0,
  pub readonly sent: [Int; activity_count] = [0; activity_count],
  pub readonly tape: ProofOnly<List<Activity?>> = proof_only([]),
}
  claim @tape.size == @clock and @sent.sum() <= @clock
  claim every activity: Activity { @sent[Int(activity)] == bits_of(activity, @tape) }

// The wire's clock and totals at the moment when a packet began to wait.
pub data Mark { at: Int, sent: [Int; activity_count] }

// A wait that has ended. Its times are on the wire's clock.
pub data Wait { from: Int, to: Int, blame: Blame }

pub spec fn bits_of(activity: Activity, tape: [Activity?]) -> Int {
  tape.count(owner => owner == some(activity))
}

// A length of tape whose bits all have one owner.
pub spec fn stretch(owner: Activity?, bits: Size) -> [Activity?] {
  claim result.size == bits and every each in result { each == owner }
  claim every activity: Activity {
    bits_of(activity, result) == if owner == some(activity) { bits } else { 0 }
  }

  if bits == 0 { [] } else { stretch(owner, bits - 1) + [owner] }
}

// Whether the mark was taken from this wire, which has been busy ever since.
pub spec fn Wire.is_busy_since(self, mark: Mark) -> Bool {
  opaque

  0 <= mark.at <= @clock
    and @sent.sum() - mark.sent.sum() == @clock - mark.at
    and every activity: Activity {
      mark.sent[Int(activity)] == bits_of(activity, @tape[..mark.at])
    }
}

// Whether a wait is blamed on exactly what this wire carried during it, with no time left over.
pub spec fn Wire.bears_out(self, wait: Wait) -> Bool {
  opaque

  Wait { from, to, blame } = wait
  0 <= from <= to <= @clock and blame.bits.sum() == to - from and every activity: Activity {
    blame.bits[Int(activity)] == bits_of(activity, @tape[from..to])
  }
}

// Whether the wire carried this activity's bits, and nothing else, from one time to another.
pub spec fn Wire.was_held_by(self, activity: Activity, from: Int, to: Int) -> Bool {
  opaque

  0 <= from <= to <= @clock and every at in from..to { @tape[at] == some(activity) }
}

// Whether every account that was true of an earlier wire is still true of this one.
pub spec fn Wire.upholds(self, earlier: Wire) -> Bool {
  (every wait: Wait {
    if earlier.bears_out(wait) { @bears_out(wait) }
  })
    and every activity: Activity, from: Int, to: Int {
      if earlier.was_held_by(activity, from, to) { @was_held_by(activity, from, to) }
    }
}

pub fn Wire.new() -> Wire { Wire {} }

pub fn Wire.mark(self) -> Mark {
  claim result.at == @clock and @is_busy_since(result)

  Mark { at: @clock, sent: @sent }
}

pub fn Wire.wait_since(self, mark: Mark) -> Wait {
  proved require @is_busy_since(mark)
  claim @bears_out(result) and result.from == mark.at and result.to == @clock

  var blame = Blame {}
  for i in 0..activity_count { blame.bits[i] = @sent[i] - mark.sent[i] }
  Wait { from: mark.at, to: @clock, blame }
}

pub fn Wire.carry(edit self, activity: Activity, bits: Size) {
  claim @tape == old @tape + stretch(activity, bits)
  claim @clock == old @clock + bits and @sent.sum() == old @sent.sum() + bits
  claim @upholds(old self)
  claim every mark: Mark {
    if (old self).is_busy_since(mark) { @is_busy_since(mark) }
  }

  claim every from: Int {
    if (old self).was_held_by(activity, from, old @clock) { @was_held_by(activity, from, @clock) }
  }

  @clock += bits
  @sent[Int(activity)] += bits
  @tape = proof_only(@tape + stretch(activity, bits))
}

pub fn Wire.rest(edit self, bits: Size) {
  claim @clock == old @clock + bits and @sent == old @sent
  claim @upholds(old self)

  @clock += bits
  @tape = proof_only(@tape + stretch(none, bits))
}

test "a wait is blamed on what was carried after its mark, and on nothing before" {
  var wire = Wire()
  wire.carry(:film, 900)
  wire.rest(50)
  mark = wire.mark()
  wire.carry(:backup, 1500)
  wire.carry(:game, 200)
  wire.carry(:backup, 300)
  expect wire.wait_since(mark).blame == Blame { bits: [0, 0, 1800, 200, 0, 0] }
}
