// How a whole evening went: how long each person was in trouble, and what the transfers moved.
import ./experience { experience_of }
import ./family { Activity, Running, activity_count, judged }
import ./history { sample_ms }
import ./household { Household }
import ./settings { Direction, Settings }

// Times are in whole quarter seconds.
pub data Score {
  on_ms: [Int; activity_count] = [0; activity_count],
  trouble_ms: [Int; activity_count] = [0; activity_count],
  uploaded_bytes: Int = 0,
  downloaded_bytes: Int = 0,
}

pub fn Score.time_on(self, activity: Activity) -> Int { @on_ms[Int(activity)] }

pub fn Score.trouble(self, activity: Activity) -> Int { @trouble_ms[Int(activity)] }

// These two are in bytes, and are none for what was never on.
pub fn Score.uploaded(self) -> Int? {
  if @time_on(:sync) == 0 and @time_on(:backup) == 0 { none } else { @uploaded_bytes }
}

pub fn Score.downloaded(self) -> Int? {
  if @time_on(:download) == 0 { none } else { @downloaded_bytes }
}

// Keeps one household's score.
pub type Scorecard {
  pub readonly score: Score = Score {},
  // The household at the end of each quarter second. This exists only for the proofs.
  pub readonly quarters: ProofOnly<List<Household>> = proof_only([]),
}
  claim every activity: Activity {
    @score.time_on(activity) == 250 * @quarters.count(quarter => was_on(activity, quarter))
  }
  claim every activity: Activity {
    @score.trouble(activity) == 250 * @quarters.count(quarter => is_trouble(activity, quarter))
  }
  // Nobody is said to be in trouble for longer than they were on.
  claim every activity: Activity { 0 <= @score.trouble(activity) <= @score.time_on(activity) }
  // A transfer's receipts go the other way, so they're left out.
  claim match @quarters.last() {
    some(last) => @score.uploaded_bytes == bytes_of(:sync, :up, last) + bytes_of(:backup, :up, last)
      and @score.downloaded_bytes == bytes_of(:download, :down, last)
    none => @score.uploaded_bytes == 0 and @score.downloaded_bytes == 0
  }

spec fn was_on(activity: Activity, household: Household) -> Bool {
  opaque

  household.history.last(250).running_ms[Int(activity)] > 0
}

spec fn is_trouble(activity: Activity, household: Household) -> Bool {
  opaque

  activity is :call | :game | :film
    and was_on(activity, household)
    and experience_of(activity, household.flow(activity).is_running, household).mood is :strained
      | :bad
}

spec fn bytes_of(activity: Activity, direction: Direction, household: Household) -> Int {
  household.link(direction).record(activity).delivered.sum(trip => trip.packet.size)
}

pub fn Scorecard.new() -> Scorecard { Scorecard {} }

// Whether this household has been judged at the end of each of its quarter seconds, and at no other
// time.
pub spec fn Scorecard.is_of(self, household: Household) -> Bool {
  @quarters.size == household.ms / 250 and every i, quarter in @quarters {
    quarter.ms == 250 * (i + 1) and is_earlier_moment(quarter, household)
  }
}

spec fn is_earlier_moment(earlier: Household, household: Household) -> Bool {
  earlier.plan == household.plan
    and earlier.ms <= household.ms
    and earlier.lived == household.lived[..earlier.ms]
    and earlier.settings_used == household.settings_used[..earlier.ms]
}

// Has the household live through one millisecond, and judges it if that ends a quarter second.
pub fn Scorecard.tick(edit self, edit household: Household, running: Running, settings: Settings) {
  proved require @is_of(household)
  claim @is_of(household)
  claim household.plan == old household.plan and household.lived == old household.lived + [running]
  claim household.settings_used == old household.settings_used + [settings]

  household.tick(running, settings)
  if household.ms % sample_ms == 0 { @judge(household) }
}

fn Scorecard.judge(edit self, household: Household) {
  claim identical(@quarters, old @quarters + [household])

  for at, activity in Activity.all {
    invariant identical(@quarters, old @quarters)
    invariant every other: Activity {
      @score.time_on(other)
        == old @score.time_on(other)
          + if Int(other) < at and was_on(other, household) { 250 } else { 0 }
    }

    invariant every other: Activity {
      @score.trouble(other)
        == old @score.trouble(other)
          + if Int(other) < at and is_trouble(other, household) { 250 } else { 0 }
    }

    Judgment { is_on, is_troubled } = judgment_of(activity, household)
    if is_on { @score.on_ms[Int(activity)] += sample_ms }
    if is_troubled { @score.trouble_ms[Int(activity)] += sample_ms }
  }

  up = household.link(:up).queue
  @score.uploaded_bytes = up.lane(:sync).delivered_bytes + up.lane(:backup).delivered_bytes
  @score.downloaded_bytes = household.link(:down).queue.lane(:download).delivered_bytes
  @quarters = proof_only(@quarters + [household])
}

// Whether an activity was on in the quarter second that has just ended, and whether that's trouble.
data Judgment { is_on: Bool, is_troubled: Bool }

fn judgment_of(activity: Activity, household: Household) -> Judgment {
  claim result.is_on == was_on(activity, household)
  claim result.is_troubled == is_trouble(activity, household)
  claim result.is_on or not result.is_troubled

  is_on = household.history.last(sample_ms).running_ms[Int(activity)] > 0
  if not is_on or not judged.has(activity) { return Judgment { is_on, is_troubled: false } }
  room = experience_of(activity, household.flow(activity).is_running, household)
  Judgment { is_on, is_troubled: room.mood.is_troubled() }
}
