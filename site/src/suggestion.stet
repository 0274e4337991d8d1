// What the roof suggests trying next, and why.
import ./experience { Experience, noticeable_loss_percent }
import ./family { Activity, Device, Running }
import ./settings {
  CapPercent, Plan, QueueStep, Settings, cap_step, gentle_cap, lowest_cap, short_queue,
  shortest_queue,
}
import ./traffic/flow { habit }
import ./verdict { Trouble, Verdict }

// A cap is the only suggestion that's made for more than one reason.
pub type CapReason = overloaded_line | beside_her_sync

pub type Suggestion =
  | start(Activity)
  | take_turns
  | cap_transfers(CapPercent, CapReason)
  | shorten_queue(QueueStep)

const provocations: List<Activity> = [:call, :backup, :sync, :download]

// The call sends 1 Mbit/s each way, and needs a little to spare.
const call_room_tenths = 12

// While all is well this looks for trouble. Otherwise it's the first rule of thumb that applies,
// and those can fail.
pub fn suggest(verdict: Verdict, running: Running, settings: Settings, plan: Plan) -> Suggestion? {
  claim if verdict is :troubled(_, trouble) and result is some(remedy) {
    could_help(remedy, trouble, settings)
  }

  match verdict {
    :too_soon => none
    :quiet | :smooth => something_to_start(running)
    :troubled(victim, trouble) => fair_turns_for(victim, trouble, running, settings, plan)
      else lower_cap_for(victim, trouble, running, settings, plan)
      else shorter_queue_for(victim, trouble, settings)
  }
}

// Whether a remedy has something to work on, and would tighten the settings.
spec fn could_help(remedy: Suggestion, trouble: Trouble, settings: Settings) -> Bool {
  match remedy {
    :start(_) => false
    :take_turns => not settings.is_fair and not trouble.named().is_empty()
    :cap_transfers(percent, _) => percent < settings.cap_percent
      and any activity in trouble.named() { activity is :sync | :backup | :download }
    :shorten_queue(step) => step < settings.queue_step and trouble is :held_up(_)
  }
}

fn something_to_start(running: Running) -> Suggestion? {
  :start(try provocations.first_where(activity => not running.has(activity)))
}

fn fair_turns_for(
  victim: Experience,
  trouble: Trouble,
  running: Running,
  settings: Settings,
  plan: Plan,
) -> Suggestion? {
  named = trouble.named()
  if settings.is_fair or named.is_empty() or is_beside_her_sync(victim, trouble, running) {
    return none
  }

  is_her_turn_too_small = victim.activity == :call
    and plan.tenths(trouble.direction(victim)) < call_room_tenths * devices_with_hers(named)
  if is_her_turn_too_small { none } else { :take_turns }
}

fn lower_cap_for(
  victim: Experience,
  trouble: Trouble,
  running: Running,
  settings: Settings,
  plan: Plan,
) -> Suggestion? {
  if not trouble.named().any(activity => habit(activity) is :bulk(_)) { return none }
  tenths = plan.tenths(trouble.direction(victim))
  cap = if victim.activity == :call { cap_for_the_call(tenths) } else { gentle_cap }
  if cap >= settings.cap_percent { return none }
  reason: CapReason = if is_beside_her_sync(victim, trouble, running) {
    :beside_her_sync
  } else {
    :overloaded_line
  }

  :cap_transfers(cap, reason)
}

fn shorter_queue_for(victim: Experience, trouble: Trouble, settings: Settings) -> Suggestion? {
  if trouble is not :held_up(_) { return none }
  if settings.queue_step > short_queue { return :shorten_queue(short_queue) }
  can_bear_less =
    victim.activity != :film and not victim.reading.loss.reaches(noticeable_loss_percent)
  if settings.queue_step > shortest_queue and can_bear_less {
    return :shorten_queue(shortest_queue)
  }

  none
}

// Whether the call's trouble is on the way up, where it shares its device's turn with the sync.
fn is_beside_her_sync(victim: Experience, trouble: Trouble, running: Running) -> Bool {
  victim.activity == :call and running.has(:sync) and trouble.direction(victim) == :up
}

fn devices_with_hers(named: [Activity]) -> Int {
  Device.all.count(
    device => device == Activity.call.device or named.any(activity => activity.device == device)
  )
}

// The highest step of the slider, up to the gentle cap, that leaves room for the call at this
// speed.
fn cap_for_the_call(tenths: Int) -> CapPercent {
  for percent in reverse lowest_cap..=gentle_cap by cap_step {
    if tenths * (100 - percent) >= call_room_tenths * 100 { return percent }
  }

  lowest_cap
}
