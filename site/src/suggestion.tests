import ./experience { Mood }
import ./helpers { felt }
import ./settings { family_plan }
import ./verdict { verdict_on }

test "a calm house is invited to start the call, the backup, the sync or the download, if it's off" (
  running: Running,
  settings: Settings,
) {
  calm = verdict_on([felt(:call, each(Mood.off, :good), [])])
  off = [Activity.call, :backup, :sync, :download].filter(activity => not running.has(activity))
  expect suggest(calm, running, settings, family_plan)
    == off.first().map(it => Suggestion.start(it))
}

test cap_for_the_call {
  10   => 10
  14   => 10
  15   => 20
  16   => 25
  18   => 30
  23   => 45
  24   => 50
  2000 => 50
}

test "fair turns are offered for the call just when each device would have 1.2 Mbit/s" {
  told = verdict_on([felt(:call, :bad, [(:backup, 300), (:film, 300)])])
  (running, settings) = (Running.of([:call, :backup, :film]), Settings {})
  expect suggest(told, running, settings, Plan { down_tenths: 20, up_tenths: 36 }) == :take_turns
  expect suggest(told, running, settings, Plan { down_tenths: 2000, up_tenths: 35 })
    == :cap_transfers(50, :overloaded_line)
}
