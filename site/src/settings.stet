// The connection that the family pays for, and the remedies that they can try on it.
import ./network/link { Capacity }
import ./network/queue { Policy }

pub table Direction | noun: Str  | way: Str {
  up                | "upload"   | "going up"
  down              | "download" | "coming down"
}

pub fn Direction.opposite(self) -> Direction {
  if self == :up { :down } else { :up }
}

pub table Plan | down_megabits: u8 | up_megabits: u8 {
  basic        | 25                | 3
  family       | 50                | 5
  premium      | 100               | 10
}

pub fn Plan.megabits(self, direction: Direction) -> Int {
  if direction == :up { @up_megabits } else { @down_megabits }
}

pub fn Plan.capacity(self, direction: Direction) -> Capacity {
  // In a second, that's just as many bits as the plan promises.
  claim result * 1000
    == 1_000_000 * match direction {
      :up => @up_megabits
      :down => @down_megabits
    }

  @megabits(direction) * 1000
}

pub const largest_queue_step = 6
pub const uncapped = 100

// The queue has 16 kB at step 0, and doubles at each step.
pub type QueueStep = Int where 0 <= it <= largest_queue_step
pub type CapPercent = Int where 10 <= it <= uncapped

// These suit every plan, so they're the ones that the page suggests.
pub const short_queue: QueueStep = 1
pub const gentle_cap: CapPercent = 50

// The defaults are those of a router as it comes. The cap is the share of each direction that
// backups and downloads may use between them.
pub data Settings {
  queue_step: QueueStep = 5,
  cap_percent: CapPercent = uncapped,
  is_fair: Bool = false,
}

pub fn Settings.queue_kilobytes(self) -> Size { 16 << @queue_step }

pub fn Settings.policy(self) -> Policy {
  claim result.room == 16_000 * 2.pow(@queue_step) and result.is_fair == @is_fair

  Policy { room: @queue_kilobytes() * 1000, is_fair: @is_fair }
}

// The cap in bytes per millisecond, if there is one.
pub fn Settings.cap(self, capacity: Capacity) -> Int? {
  if @cap_percent == uncapped { none } else { capacity * @cap_percent / 100 / 8 }
}
