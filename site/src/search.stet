// Replays the evening so far under one setting after another, and scores each.
import ./diary { Diary }
import ./evening { Evening, follows, has_only_had, score_until }
import ./family { Running }
import ./history { sample_ms }
import ./household { Household }
import ./score { Score, Scorecard }
import ./settings { CapPercent, Plan, QueueStep, Settings, uncapped }

pub const shortest_search_ms = 10_000

// These are 32, 128 and 512 kB.
const queue_steps: [QueueStep; 3] = [1, 3, 5]
const cap_percents: [CapPercent; 5] = [uncapped, 90, 70, 50, 30]

const usual_settings: List<Settings> = every_mix()

fn every_mix() -> List<Settings> {
  var mixes = List<Settings>()
  for queue_step in queue_steps {
    for cap_percent in cap_percents {
      for is_fair in [false, true] { mixes.push(Settings { queue_step, cap_percent, is_fair }) }
    }
  }

  mixes
}

spec fn is_usual(settings: Settings) -> Bool {
  settings.queue_kilobytes() is 32 | 128 | 512 and settings.cap_percent is 100 | 90 | 70 | 50 | 30
}

fn settings_to_try(current: Settings) -> List<Settings> {
  claim every settings: Settings {
    result.count_of(settings) == Int(is_usual(settings) or settings == current)
  }

  if usual_settings.has(current) { usual_settings } else { usual_settings + [current] }
}

pub data Trial { settings: Settings, score: Score }

pub data Findings { plan: Plan, until_ms: Int, happened: Score, trials: List<Trial> }

// The household and the card that a trial's score came from.
spec data Witness { household: Household, card: Scorecard }

// A search has its own copy of all that it needs, so the evening can go on without it.
pub type Search {
  plan: Plan,
  diary: Diary,
  until_ms: Int,
  happened: Score,
  candidates: List<Settings>,
  trials: List<Trial> = [],
  // The replay that's under way, which is of the first candidate that has no trial.
  household: Household,
  card: Scorecard = Scorecard(),
  // The real evening's activities, and each finished replay. These exist only for the proofs.
  lived: ProofOnly<List<Running>>,
  witnesses: ProofOnly<List<Witness>> = proof_only([]),
}
  claim @lived.size == @until_ms and every ms, running in @lived { running == @diary.at(ms) }
  claim @trials.size <= @candidates.size and @witnesses.size == @trials.size
  claim every i, trial in @trials {
    trial.settings == @candidates[i] and bears_out(@witnesses[i], trial, @plan, @lived)
  }
  claim @household.plan == @plan and @household.ms <= @until_ms
  claim follows(@household, @diary) and @card.is_of(@household)
  claim if @candidates.get(@trials.size) is some(settings) { has_only_had(settings, @household) }

// Whether a trial has the score of a household with this plan, which had these activities and the
// trial's own settings in every millisecond.
spec fn bears_out(witness: Witness, trial: Trial, plan: Plan, lived: [Running]) -> Bool {
  witness.household.plan == plan
    and witness.household.lived == lived
    and has_only_had(trial.settings, witness.household)
    and witness.card.is_of(witness.household)
    and witness.card.score == trial.score
}

pub fn Search.new(evening: Evening, current: Settings) -> Search {
  claim result.until_ms % 250 == 0 and 0 <= evening.household.ms - result.until_ms < 250
  claim result.plan == evening.household.plan and result.happened == evening.card.score
  claim result.lived == evening.household.lived[..result.until_ms]
  claim every settings: Settings {
    result.candidates.count_of(settings) == Int(is_usual(settings) or settings == current)
  }

  real = evening.household
  until_ms = real.ms - real.ms % sample_ms
  Search {
    plan: real.plan,
    diary: evening.diary,
    until_ms,
    happened: evening.card.score,
    candidates: settings_to_try(current),
    household: Household(real.plan),
    lived: proof_only(real.lived[..until_ms]),
  }
}

// Replays up to `most_ms` more of the setting whose turn it is.
pub fn Search.advance(edit self, most_ms: Size) {
  claim @plan == old @plan and @lived == old @lived
  claim @candidates == old @candidates and @happened == old @happened

  settings = @candidates.get(@trials.size) else return
  score_until(
    edit @household,
    edit @card,
    min(@household.ms + most_ms, @until_ms),
    @diary,
    settings,
  )
  if @household.ms < @until_ms { return }

  @trials.push(Trial { settings, score: @card.score })
  @witnesses = proof_only(@witnesses + [Witness { household: @household, card: @card }])
  (@household, @card) = (Household(@plan), Scorecard())
}

pub data Progress { tried: Int, total: Int, percent: Int }

pub fn Search.progress(self) -> Progress {
  replayed_ms = @trials.size * @until_ms + @household.ms
  Progress {
    tried: @trials.size,
    total: @candidates.size,
    percent: 100 * replayed_ms / (@candidates.size * @until_ms),
  }
}

// This is none until every setting has replayed the same activities, up to the same moment.
pub fn Search.findings(self) -> Findings? {
  claim (result is not none) == (@trials.size == @candidates.size)
  claim if result is some(found) {
    found.plan == @plan
      and found.until_ms == @lived.size
      and found.happened == @happened
      and found.trials.size == @candidates.size
      and every i, trial in found.trials {
        trial.settings == @candidates[i] and bears_out(@witnesses[i], trial, @plan, @lived)
      }
  }

  if @trials.size < @candidates.size { return none }
  Findings { plan: @plan, until_ms: @until_ms, happened: @happened, trials: @trials }
}

pub fn Findings.score_of(self, settings: Settings) -> Score {
  @trials.first_where(trial => trial.settings == settings)?.score
    else panic("these settings weren't tried")
}
