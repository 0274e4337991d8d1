// A whole household on its connection. It has no chance in it and reads no clock, so the same
// activities and settings always give the same evening.
import ./family { Activity, Running, activity_count }
import ./history { History, Measure, Tally, sample_ms, true_measure }
import ./network/link { Link }
import ./network/queue { Policy }
import ./settings { Direction, Plan, Settings }
import ./traffic/flow { Flow, habit }

pub type Household {
  pub readonly plan: Plan,
  pub readonly ms: Int = 0,
  links: [Link; 2],
  flows: [Flow; activity_count],
  pub readonly history: History = History(),
  counted_drops: [[Int; activity_count]; 2] = [[0; activity_count]; 2],
  // What was going on in each millisecond so far, and how the router was set. These exist only for
  // the proofs.
  pub readonly lived: ProofOnly<List<Running>> = proof_only([]),
  pub readonly settings_used: ProofOnly<List<Settings>> = proof_only([]),
}
  claim @lived.size == @ms and @settings_used.size == @ms
  // Each direction has the capacity that the plan gives it, and keeps the household's time.
  claim every direction: Direction {
    @links[Int(direction)].capacity == @plan.capacity(direction)
      and @links[Int(direction)].ms == @ms
  }
  claim every activity: Activity { is_connected(@flows[Int(activity)], activity, @links) }
  // The history's tallies, which every figure comes from, are of just what the lanes delivered.
  claim every direction: Direction, activity: Activity, measure: Measure {
    @history.total(direction, activity, measure) == true_measure(
      @links[Int(direction)].record(activity).delivered,
      @counted_drops[Int(direction)][Int(activity)],
      measure,
    )
  }
  claim every sample in @history.finished { sample.ms == sample_ms }
  claim 0 <= @history.open.ms < sample_ms

// Whether the router has been offered every packet that an activity has sent, and no others.
spec fn is_connected(flow: Flow, activity: Activity, links: [Link; 2]) -> Bool {
  flow.activity == activity and every direction: Direction {
    links[Int(direction)].record(activity).offered.map(arrival => arrival.packet)
      == flow.sent.going(direction)
  }
}

pub fn Household.new(plan: Plan) -> Household {
  claim result.plan == plan and result.ms == 0

  var flows = [Flow(:call); activity_count]
  for activity in Activity.all { flows[Int(activity)] = Flow(activity) }
  Household { plan, links: [Link(plan.capacity(:up)), Link(plan.capacity(:down))], flows }
}

pub fn Household.link(self, direction: Direction) -> read Link { @links[Int(direction)] }

pub fn Household.flow(self, activity: Activity) -> read Flow { @flows[Int(activity)] }

// The link that the page reads is the one that has that direction's capacity and traffic.
pub proof fn shows_the_right_link(household: Household, direction: Direction, activity: Activity) {
  claim household.link(direction).capacity == household.plan.capacity(direction)
  claim household.link(direction).record(activity).offered.size
    == household.flow(activity).sent.going(direction).size
}

// Whether each packet that's due at the far end has been delivered, and each drop has been tallied.
spec fn Household.is_up_to_date(self, direction: Direction, activity: Activity) -> Bool {
  not @link(direction).has_due(activity)
    and @counted_drops[Int(direction)][Int(activity)]
      == @link(direction).record(activity).dropped.size
}

// Lives through one millisecond.
pub fn Household.tick(edit self, running: Running, settings: Settings) {
  claim @plan == old @plan and @lived == old @lived + [running]

  // The settings that are written down are those that the queues and the transfers are given.
  claim @settings_used == old @settings_used + [settings]
  claim before Link.offer(_, _, policy) { policy == settings.policy() }
  claim before Link.tick(_, policy) { policy == settings.policy() }
  claim before Flow.tick(flow, _, cap, _) {
    cap == share_of_cap(flow.activity, running, settings, old @plan)
  }

  claim every activity: Activity { @flows[Int(activity)].is_running == running.has(activity) }
  claim every activity: Activity { @flow(activity).kept_its_habit(old @flow(activity), old @ms) }
  claim every direction: Direction, activity: Activity { @is_up_to_date(direction, activity) }

  // Each wire has run for just the time so far, even if it began this millisecond early.
  claim every direction: Direction { @link(direction).is_between_ticks() }

  // What happens in this millisecond goes in the sample that's open, and in no earlier one.
  claim @history.is_a_ms_after(old @history)

  for activity in Activity.all { @flows[Int(activity)].set_running(running.has(activity)) }
  @send(running, settings)
  policy = settings.policy()
  for edit link in @links { link.tick(policy) }
  @ms += 1
  @lived = proof_only(@lived + [running])
  @settings_used = proof_only(@settings_used + [settings])
  for direction in Direction.all { @receive(direction) }
  @measure(running, settings)
}

fn Household.send(edit self, running: Running, settings: Settings) {
  claim before Link.offer(_, _, given) { given == settings.policy() }
  claim before Flow.tick(flow, _, given, _) {
    given == share_of_cap(flow.activity, running, settings, old @plan)
  }

  claim every activity: Activity {
    @flow(activity).is_running == old @flow(activity).is_running
      and @flow(activity).kept_its_habit(old @flow(activity), @ms)
  }

  policy = settings.policy()

  // The activities take turns to go first, so that none always gets the last room in a queue.
  for turn in 0..activity_count {
    invariant every other: Activity {
      if (Int(other) - @ms).floor_mod(activity_count) < turn {
        @flow(other).is_running == old @flow(other).is_running
          and @flow(other).kept_its_habit(old @flow(other), @ms)
      } else {
        identical(@flow(other), old @flow(other))
      }
    }

    activity = Activity.all[(@ms + turn) % activity_count]
    cap = share_of_cap(activity, running, settings, @plan)
    send_from(edit @flows[Int(activity)], edit @links, @ms, cap, policy)
  }
}

fn send_from(edit flow: Flow, edit links: [Link; 2], ms: Int, cap: Int?, policy: Policy) {
  proved require is_connected(flow, flow.activity, links)
  claim is_connected(flow, old flow.activity, links)
  claim before Link.offer(_, _, given) { given == policy }
  claim before Flow.tick(ticked, _, given, _) {
    ticked.activity == old flow.activity and given == cap
  }

  claim flow.is_running == old flow.is_running and flow.kept_its_habit(old flow, ms)
  claim every direction: Direction {
    (link, before) = (links[Int(direction)], (old links)[Int(direction)])
    link.capacity == before.capacity and link.ms == before.ms and every activity: Activity {
      link.record(activity).delivered == before.record(activity).delivered
        and (activity == flow.activity
          or link.record(activity).offered == before.record(activity).offered)
    }
  }

  flow.tick(ms, cap, (direction, packet) => links[Int(direction)].offer(packet, policy))
}

// The bulk transfers that are running in one direction share its cap equally.
fn share_of_cap(activity: Activity, running: Running, settings: Settings, plan: Plan) -> Int? {
  :bulk(direction) = habit(activity) else return none
  cap = try settings.cap(plan.capacity(direction))
  cap / Activity.all.count(
    other => other == activity or (running.has(other) and habit(other) == :bulk(direction))
  )
}

fn Household.receive(edit self, direction: Direction) {
  claim every activity: Activity {
    @flow(activity).is_running == old @flow(activity).is_running
      and identical(@flow(activity).sent, old @flow(activity).sent)
  }

  claim every activity: Activity { @is_up_to_date(direction, activity) }
  claim every other: Direction, activity: Activity {
    if (old self).is_up_to_date(other, activity) { @is_up_to_date(other, activity) }
  }

  claim identical(@history.finished, old @history.finished)
    and @history.open.ms == old @history.open.ms

  for at, activity in Activity.all {
    invariant every done in Activity.all[..at] { @is_up_to_date(direction, done) }

    edit link = @links[Int(direction)]
    edit tally = @history.open.tally(direction, activity)
    deliver_to(edit @flows[Int(activity)], edit link, edit tally, @ms)
    count_drops(
      edit tally,
      edit @counted_drops[Int(direction)][Int(activity)],
      link.queue.lane(activity).dropped,
    )
  }
}

fn count_drops(edit tally: Tally, edit counted: Int, dropped: Int) {
  claim counted == dropped
  claim every measure: Measure {
    tally.of(measure)
      == old tally.of(measure) + if measure is :dropped { dropped - old counted } else { 0 }
  }

  tally.dropped += dropped - counted
  counted = dropped
}

fn deliver_to(edit flow: Flow, edit link: Link, edit tally: Tally, ms: Int) {
  spec activity = old flow.activity
  claim not link.has_due(activity)
  claim every measure: Measure {
    tally.of(measure) - old tally.of(measure)
      == true_measure(link.record(activity).delivered, 0, measure)
        - true_measure(old link.record(activity).delivered, 0, measure)
  }

  claim flow.activity == activity
    and flow.is_running == old flow.is_running
    and identical(flow.sent, old flow.sent)
  claim link.ms == old link.ms and link.capacity == old link.capacity
  claim link.record(activity).offered == old link.record(activity).offered
  claim every other: Activity {
    other == activity or identical(link.queue.lane(other), old link.queue.lane(other))
  }

  while link.deliver(flow.activity) is some(trip) {
    flow.hear(trip.packet, ms)
    tally.count_delivery(trip)
  }
}

fn Household.measure(edit self, running: Running, settings: Settings) {
  claim @history.is_a_ms_after(old @history)

  edit sample = @history.open
  sample.settings = settings
  for activity in Activity.all {
    sample.running_ms[Int(activity)] += Int(running.has(activity))
  }

  player = @flows[Int(Activity.film)].player
  if running.has(:film) and player.is_opening() {
    sample.opening_ms += 1
  } else if player.showing() is some(quality) {
    sample.showing_ms[Int(quality)] += 1
  } else if player.is_stalled() {
    sample.stalled_ms += 1
  }

  @history.tick()
}
