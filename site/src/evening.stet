// The evening that the family is having, and its replays. A replay is the same evening from its
// first moment, with the router left on other settings.
import ./diary { Diary }
import ./family { Activity, Running }
import ./household { Household }
import ./score { Scorecard }
import ./settings { Plan, Settings }

pub type Replay { pub readonly settings: Settings, pub readonly household: Household }
  claim has_only_had(@settings, @household)

pub spec fn has_only_had(settings: Settings, household: Household) -> Bool {
  every used in household.settings_used { used == settings }
}

// Whether a household has had the same settings as before, and then only these.
pub spec fn went_on_with(settings: Settings, household: Household, earlier: Household) -> Bool {
  household.ms >= earlier.ms and every ms, used in household.settings_used {
    used == if ms < earlier.ms { earlier.settings_used[ms] } else { settings }
  }
}

pub type Evening {
  pub readonly household: Household,
  pub readonly replays: List<Replay> = [],
  pub readonly card: Scorecard = Scorecard(),
  pub readonly diary: Diary,
}
  claim follows(@household, @diary)
  claim @card.is_of(@household)
  claim every replay in @replays { is_replay_of(@household, replay.household, @diary) }

pub spec fn follows(household: Household, diary: Diary) -> Bool {
  every ms, running in household.lived { running == diary.at(ms) }
}

spec fn is_replay_of(real: Household, replayed: Household, diary: Diary) -> Bool {
  replayed.plan == real.plan and replayed.ms <= real.ms and follows(replayed, diary)
}

pub fn Evening.new(plan: Plan, running: Running) -> Evening {
  Evening { household: Household(plan), diary: Diary(running) }
}

pub fn Evening.running(self) -> Running { @diary.at(@household.ms) }

pub fn Evening.toggle(edit self, activity: Activity) {
  claim @running() == (old @running()).toggled(activity)

  @diary.write(@household.ms, @running().toggled(activity))
}

pub fn Evening.advance(edit self, ms: Size, settings: Settings) {
  claim @household.ms == old @household.ms + ms
  claim went_on_with(settings, @household, old @household)

  score_until(edit @household, edit @card, @household.ms + ms, @diary, settings)
}

// Brings each replay up to `most_ms` nearer to the present, so that a new one can't freeze the
// page.
pub fn Evening.catch_up(edit self, most_ms: Size) {
  claim identical(@household, old @household) and @replays.size == old @replays.size
  claim every i, replay in old @replays {
    @replays[i].settings == replay.settings
      and @replays[i].household.ms == min(replay.household.ms + most_ms, @household.ms)
  }

  for edit replay in @replays {
    until = min(replay.household.ms + most_ms, @household.ms)
    run_until(edit replay.household, until, @diary, replay.settings)
  }
}

fn run_until(edit household: Household, until: Int, diary: Diary, settings: Settings) {
  proved require follows(household, diary) and household.ms <= until
  claim follows(household, diary) and household.ms == until and household.plan == old household.plan
  claim went_on_with(settings, household, old household)

  while household.ms < until { household.tick(diary.at(household.ms), settings) }
}

// The same, for a household whose score is kept.
pub fn score_until(
  edit household: Household,
  edit card: Scorecard,
  until: Int,
  diary: Diary,
  settings: Settings,
) {
  proved require follows(household, diary) and household.ms <= until and card.is_of(household)
  claim follows(household, diary) and household.ms == until and household.plan == old household.plan
  claim went_on_with(settings, household, old household) and card.is_of(household)

  while household.ms < until { card.tick(edit household, diary.at(household.ms), settings) }
}

pub fn Evening.is_comparing(self, settings: Settings) -> Bool {
  @replays.any(replay => replay.settings == settings)
}

pub fn Evening.compare(edit self, settings: Settings) {
  claim @is_comparing(settings)

  if @is_comparing(settings) { return }
  @replays.push(Replay { settings, household: Household(@household.plan) })
}

pub fn Evening.stop_comparing(edit self, settings: Settings) {
  @replays.retain(replay => replay.settings != settings)
}

// The household that has had these settings all evening. It's none until it has caught up, so
// whatever is compared has had the same line, and the same activities in every millisecond.
pub fn Evening.replayed(self, settings: Settings) -> read Household? {
  claim if result is some(other) {
    other.plan == @household.plan
      and other.lived == @household.lived
      and has_only_had(settings, other)
  }

  claim (result is not none) == any replay in @replays {
    replay.settings == settings and replay.household.ms == @household.ms
  }

  for replay in @replays {
    if replay.settings == settings and replay.household.ms == @household.ms {
      return replay.household
    }
  }

  none
}
