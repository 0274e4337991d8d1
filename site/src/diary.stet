// When each activity was started and stopped. Every household reads its activities from here.
import ./family { Running }

data Change { from_ms: Int, running: Running }

pub type Diary { first: Running, changes: List<Change> = [] }

pub fn Diary.new(first: Running) -> Diary {
  claim every ms: Int { result.at(ms) == first }

  Diary { first }
}

pub fn Diary.at(self, ms: Int) -> Running {
  @changes.last_where(change => change.from_ms <= ms)?.running else @first
}

pub fn Diary.write(edit self, from_ms: Int, running: Running) {
  // The past is never rewritten.
  claim every ms: Int {
    @at(ms) == if ms < from_ms { old @at(ms) } else { running }
  }

  @changes.push(Change { from_ms, running })
}
