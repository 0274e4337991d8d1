import ./evening { Evening }
import ./experience { experience_of }
import ./family { Running }
import ./helpers { number_in }
import ./household { Household }
import ./settings { Direction, Plan, Settings, basic_plan }
import ./verdict { verdict_on }

// Each activity that should be named for filling a direction, with its speed in Mbit/s.
fn rivals(home: Household, victim: Activity, direction: Direction) -> List<(Activity, F64)> {
  recent = home.history.last(2000)
  bits = Activity.all.map(activity => recent.tally(direction, activity).bytes * 8)
  room = home.plan.tenths(direction) * 100 * recent.ms
  if bits.sum() < room * 9 / 10 { return [] }
  Activity.all
    .filter(activity => activity != victim and bits[Int(activity)] >= room / 4)
    .map(activity => (activity, F64(bits[Int(activity)]) / F64(1000 * recent.ms)))
}

fn expect_rivals_named(home: Household, running: Running) {
  told = verdict_on(Activity.all.map(it => experience_of(it, running.has(it), home)))
  :troubled(victim, trouble) = told else return
  direction: Direction = match trouble {
    :losing_packets(_) => victim.reading.loss.direction
    :short_of_speed(_) => :down
    else => return
  }

  (text, named) = (evidence_text(told), rivals(home, victim.activity, direction))
  expect Activity.all.filter(it => text.contains(it.title())) == named.map(rival => rival.0)
  for (activity, speed) in named {
    figure = number_in(text.cut_text(activity.title()).1 else "")
    expect (figure - speed).abs() < 0.0501
    capacity = (F64(home.plan.tenths(direction)) / 10.0).to_fixed(1).replace(".0", "")
    expect text.contains(" of the {capacity} Mbit/s")
  }

  expect not text.contains("wait")
}

type ShortQueue = Int where 0 <= it <= 2

test "in any evening, the roof gives the speed of just those who fill the line" (
  plan: Plan,
  queue_step: ShortQueue,
  is_fair: Bool,
  switched_off: [Activity; 2],
) {
  set_time_limit(120s)
  var evening = Evening(plan, Running.of(Activity.all))
  for quarter in 1..=40 {
    if quarter % 16 == 0 { evening.toggle(switched_off[quarter / 16 - 1]) }
    evening.advance(250, Settings { queue_step, is_fair })
    expect_rivals_named(evening.household, evening.running())
  }
}

test "with nobody filling the line, the roof tells of the trouble alone" {
  var victim = experience_of(:film, true, Household(basic_plan))
  victim.reading.loss = Loss { direction: :down, dropped: 4, delivered: 96 }
  expect evidence_text(:troubled(victim, :losing_packets(victim.fillings[1])))
    == "The router has no room for 4.0% of them coming down, and drops them."
  expect evidence_text(:troubled(victim, :short_of_speed(victim.fillings[1])))
    == "Little of anyone else's traffic is ahead of it, but it isn't getting all the data that it needs."
}

// The roof's figure for the victim's own packets, and its word on 4K, against the tallies.
fn expect_own_part_told(home: Household, running: Running) {
  told = verdict_on(Activity.all.map(it => experience_of(it, running.has(it), home)))
  :troubled(victim, trouble) = told else return
  text = evidence_text(told)
  own = victim.reading.causes.sum(it => if it.activity == victim.activity {
    it.microseconds
  } else {
    0
  })

  others = victim.reading.causes.sum(it => it.microseconds) - own
  is_mostly_own = trouble is :held_up(_) and own > others
  expect text.contains("its own packets") == is_mostly_own
  if is_mostly_own {
    expect text.ends_with(" {((own + 500) / 1000).with_commas()} ms behind its own packets.")
  }

  if trouble is :short_of_speed(_) { expect victim.activity == :film }
  expect text.contains("too slow for 4K")
    == (trouble is :short_of_speed(_) and home.plan.down_tenths <= 150)
}

type SlowDown = Int where 20 <= it <= 200
type SlowUp = Int where 10 <= it <= 30

test "in any evening on a slow line, the roof tells what's down to the victim or the line itself" (
  down_tenths: SlowDown,
  up_tenths: SlowUp,
  settings: Settings,
  first: Running,
  switched: Activity,
) {
  set_time_limit(120s)
  var evening = Evening(Plan { down_tenths, up_tenths }, first)
  for quarter in 1..=80 {
    if quarter == 32 { evening.toggle(switched) }
    evening.advance(250, settings)
    expect_own_part_told(evening.household, evening.running())
  }
}
