// The connection that the family pays for, and the remedies that they can try on it.
import ./network/link { Capacity }
import ./network/queue { Policy }

// A line's speeds are in tenths of a megabit a second.
pub table Direction | noun: Str  | way: Str      | least_tenths: Int | most_tenths: Int {
  up                | "upload"   | "going up"    | 10                | 500
  down              | "download" | "coming down" | 20                | 2000
}

pub fn Direction.opposite(self) -> Direction {
  if self == :up { :down } else { :up }
}

pub type DownTenths = Int where Direction.down.least_tenths <= it <= Direction.down.most_tenths
pub type UpTenths = Int where Direction.up.least_tenths <= it <= Direction.up.most_tenths

// A plan is just its speeds, so one that's typed in is the same as one that's chosen from the menu.
pub data Plan { down_tenths: DownTenths, up_tenths: UpTenths }

pub const basic_plan = Plan { down_tenths: 250, up_tenths: 30 }
pub const family_plan = Plan { down_tenths: 500, up_tenths: 50 }
pub const premium_plan = Plan { down_tenths: 1000, up_tenths: 100 }

pub fn Plan.tenths(self, direction: Direction) -> Int {
  if direction == :up { @up_tenths } else { @down_tenths }
}

// This is none if the line is as fast in both directions.
pub fn Plan.slower(self) -> Direction? {
  if @up_tenths == @down_tenths { return none }
  if @up_tenths < @down_tenths { :up } else { :down }
}

pub fn Plan.capacity(self, direction: Direction) -> Capacity {
  // In a second, that's just as many bits as the plan promises.
  claim result * 1000
    == 100_000 * match direction {
      :up => @up_tenths
      :down => @down_tenths
    }

  @tenths(direction) * 100
}

pub const largest_queue_step = 6
pub const lowest_cap = 10
pub const uncapped = 100

// The cap's slider moves by this much.
pub const cap_step = 5

// The queue has 16 kB at step 0, and doubles at each step.
pub type QueueStep = Int where 0 <= it <= largest_queue_step
pub type CapPercent = Int where lowest_cap <= it <= uncapped

// These suit all three plans in the menu, so "What if?" compares them. The roof's suggestions start
// from them, and can go on to the shortest queue, or to a lower cap that leaves room for a call.
pub const short_queue: QueueStep = 1
pub const gentle_cap: CapPercent = 50

pub const shortest_queue: QueueStep = 0

// The defaults are those of a router as it comes. The cap is the share of each direction that
// backups and downloads may use between them.
pub data Settings {
  queue_step: QueueStep = 5,
  cap_percent: CapPercent = uncapped,
  is_fair: Bool = false,
}

pub fn kilobytes_at(step: QueueStep) -> Size { 16 << step }

pub fn Settings.queue_kilobytes(self) -> Size { kilobytes_at(@queue_step) }

pub fn Settings.policy(self) -> Policy {
  claim result.room == 16_000 * 2.pow(@queue_step) and result.is_fair == @is_fair

  Policy { room: @queue_kilobytes() * 1000, is_fair: @is_fair }
}

// The cap in bytes per millisecond, if there is one.
pub fn Settings.cap(self, capacity: Capacity) -> Int? {
  if @cap_percent == uncapped { none } else { capacity * @cap_percent / 100 / 8 }
}
