import ./experience { Mood, experience_of }
import ./filling { Filler, Filling }
import ./helpers { felt }
import ./household { Household }
import ./loss { Loss }
import ./reading { Cause }
import ./roof { button_text }
import ./settings { Direction, family_plan }
import ./verdict { verdict_on }

test "a calm house is invited to start the call, the backup, the sync or the download, if it's off" (
  running: Running,
  settings: Settings,
) {
  calm = verdict_on([felt(:call, each(Mood.off, :good), [])])
  off = [Activity.call, :backup, :sync, :download].filter(activity => not running.has(activity))
  expect suggest(calm, running, settings, family_plan)
    == off.first().map(it => Suggestion.start(it))
}

test cap_for_the_call {
  10   => 10
  14   => 10
  15   => 20
  16   => 25
  18   => 30
  23   => 45
  24   => 50
  2000 => 50
}

test "fair turns are offered for the call just when each device would have 1.2 Mbit/s" {
  told = verdict_on([felt(:call, :bad, [(:backup, 300), (:film, 300)])])
  (running, settings) = (Running.of([:call, :backup, :film]), Settings {})
  expect suggest(told, running, settings, Plan { down_tenths: 20, up_tenths: 36 }) == :take_turns
  expect suggest(told, running, settings, Plan { down_tenths: 2000, up_tenths: 35 })
    == :cap_transfers(50, :overloaded_line)
}

type Kind = waiting | loss | speed
type Victim = Activity where it is :call | :game | :film
type NarrowDown = Int where 20 <= it <= 75
type NarrowUp = Int where 10 <= it <= 75
type LostOf100 = Int where 0 <= it <= 5

// A troubled house, on a line that's narrow enough for a call's 1.2 Mbit/s to matter.
data Predicament {
  victim: Victim,
  kind: Kind,
  others: [Activity; 3],
  is_anyone_named: Bool,
  longer_queue: Direction,
  losing: Direction,
  lost_of_100: LostOf100,
  down_tenths: NarrowDown,
  up_tenths: NarrowUp,
  running: Running,
  settings: Settings,
}

fn Predicament.plan(self) -> Plan { Plan { down_tenths: @down_tenths, up_tenths: @up_tenths } }

fn Predicament.named(self) -> List<Activity> {
  Activity.all.filter(it => @is_anyone_named and it != @victim and @others.has(it))
}

fn Predicament.direction(self) -> Direction {
  match @kind {
    :waiting => @longer_queue
    :loss => @losing
    :speed => :down
  }
}

fn Predicament.verdict(self) -> Verdict {
  var room = experience_of(@victim, true, Household(@plan()))
  room.reading.longer_queue = @longer_queue
  room.reading.loss = Loss {
    direction: @losing,
    dropped: @lost_of_100,
    delivered: 100 - @lost_of_100,
  }

  filling = Filling {
    direction: @direction(),
    capacity_tenths: @plan().tenths(@direction()),
    fillers: @named().map(activity => Filler { activity, megabits: 1.0 }),
  }

  :troubled(room, match @kind {
    :waiting => :held_up(@named().map(activity => Cause { activity, microseconds: 1000 }))
    :loss => :losing_packets(filling)
    :speed => :short_of_speed(filling)
  })
}

// A plain model of README.md's rules of thumb. It lists all the buttons that apply, in order.
fn Predicament.buttons(self) -> List<Text> {
  var buttons = List<Text>()
  (named, kilobits, is_call) = (@named(), 100 * @plan().tenths(@direction()), @victim == :call)
  people = Set.of(named.map(it => it.device.owner[..]) + ["Maya"]).size
  is_hopeless = (@direction() == :up and @running.has(:sync)) or kilobits / people < 1200
  if not @settings.is_fair and not named.is_empty() and not (is_call and is_hopeless) {
    buttons.push("Try fair turns")
  }

  cap = [50, 45, 40, 35, 30, 25, 20, 15].first_where(
    percent => not is_call or kilobits - kilobits * percent / 100 >= 1200
  ) else 10
  if named.any(it => it is :sync | :backup | :download) and cap < @settings.cap_percent {
    buttons.push("Try a cap of {cap}%")
  }

  size = @settings.queue_kilobytes()
  if @kind == :waiting and size > 32 { buttons.push("Try a 32 kB queue") }
  if @kind == :waiting and size == 32 and @victim != :film and @lost_of_100 < 3 {
    buttons.push("Try a 16 kB queue")
  }

  buttons
}

test "in any predicament, the roof offers the first rule of thumb that applies, or nothing" (
  predicaments: List<Predicament>,
) {
  for it in predicaments {
    suggestion = suggest(it.verdict(), it.running, it.settings, it.plan())
    expect suggestion.map(button_text) == it.buttons().first()
    if suggestion is some(:cap_transfers(_, reason)) {
      expect (reason == :beside_her_sync)
        == (it.victim == :call and it.direction() == :up and it.running.has(:sync))
    }
  }
}
