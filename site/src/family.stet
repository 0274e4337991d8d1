// Who lives in the house, and what they can do on the connection.

pub table Device | owner: Str | kind: Str {
  laptop         | "Maya"     | "laptop"
  phone          | "Sam"      | "phone"
  console        | "Leo"      | "console"
  computer       | "Ivy"      | "computer"
  television     | "Gran"     | "television"
}

// Maya's laptop has two activities, since a fair turn for each device can't keep those apart.
pub table Activity | device: Device | noun: Str {
  call             | :laptop        | "video call"
  sync             | :laptop        | "file sync"
  backup           | :phone         | "photo backup"
  game             | :console       | "online game"
  download         | :computer      | "download"
  film             | :television    | "film"
}

pub const device_count = Device.all.size
pub const activity_count = Activity.all.size

// The activities that can be in trouble, in the order in which the roof tells of them and the
// search protects them. Transfers aren't here, since nobody sits waiting on their packets.
pub const judged: [Activity; 3] = [:call, :game, :film]

pub fn Activity.title(self) -> Text { "{@device.owner}'s {@noun}" }

expect Activity.backup.title() == "Sam's photo backup"

// Which activities are going on.
pub type Running { flags: [Bool; activity_count] = [false; activity_count] }

pub fn Running.of(activities: [Activity]) -> Running {
  claim every activity: Activity { result.has(activity) == activities.has(activity) }

  var running = Running {}
  for activity in activities { running.flags[Int(activity)] = true }
  running
}

pub fn Running.has(self, activity: Activity) -> Bool { @flags[Int(activity)] }

pub fn Running.toggled(self, activity: Activity) -> Running {
  claim every other: Activity { result.has(other) == (@has(other) != (other == activity)) }

  var running = self
  running.flags[Int(activity)] = not @has(activity)
  running
}
