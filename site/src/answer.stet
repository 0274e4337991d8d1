// The search's answer, in plain sentences.
import ./choice { Fate }
import ./experience { Experience, is_delayed }
import ./family { Activity, judged }
import ./score { Score }
import ./search { Trial }
import ./settings { Settings, uncapped }
import ./words { clock_text, list_text, queue_size_text }

pub data Answer { headline: Text, details: List<Text> }

// Says which setting is best, what it would have spared and cost against doing nothing, and what
// would have been left. A score is for a setting that's used from 0:00, so it can't speak for now.
pub fn answer(best: Trial, nothing: Score, protected: [Activity]) -> Answer {
  remaining = remaining_text(best, protected)
  if best.settings == Settings {} {
    return Answer { headline: "No remedy is called for.", details: [remaining] }
  }

  spared = savings_text(nothing, best.score) else "nobody any trouble"
  var details: List<Text> = ["Against doing nothing, it would have spared {spared}."]
  if savings_text(best.score, nothing) is some(added) {
    details.push("It would have given {added} that doing nothing wouldn't.")
  }

  if (nothing.uploaded(), best.score.uploaded()) is (some(before), some(after)) {
    details.push(cost_text("the uploads", before, after))
  }

  if (nothing.downloaded(), best.score.downloaded()) is (some(before), some(after)) {
    details.push(cost_text("the download", before, after))
  }

  details.push(remaining)
  Answer { headline: "The best setting is {remedies_text(best.settings)}.", details }
}

fn remedies_text(settings: Settings) -> Text {
  var remedies = List<Text>()
  if settings.queue_step != (Settings {}).queue_step {
    remedies.push("a {queue_size_text(settings.queue_step)} queue")
  }

  if settings.cap_percent != uncapped { remedies.push("a cap of {settings.cap_percent}%") }
  if settings.is_fair { remedies.push("fair turns") }
  if remedies.size == 1 { "{remedies[0]} alone" } else { list_text(remedies) }
}

// Who has less trouble after than before, and by how much.
fn savings_text(before: Score, after: Score) -> Text? {
  var parts = List<Text>()
  for activity in judged {
    ms = before.trouble(activity) - after.trouble(activity)
    if ms > 0 { parts.push("{activity.title()} {seconds_text(ms)} s") }
  }

  if parts.is_empty() { none } else { "{list_text(parts)} of trouble" }
}

// The difference is that of the rounded figures, so that the sentence adds up.
fn cost_text(transfer: Str, before: Int, after: Int) -> Text {
  lost = rounded(before) - rounded(after)
  if lost == 0 {
    return "Either way, {transfer} would have moved {megabytes_text(after)}."
  }

  verb = if lost > 0 { "cost" } else { "gained" }
  "It would have {verb} {transfer} {megabytes_text(lost.abs())}: {megabytes_text(after)} instead of {megabytes_text(before)}."
}

fn remaining_text(best: Trial, protected: [Activity]) -> Text {
  Trial { settings, score } = best
  setting = if settings == Settings {} { "the router's defaults" } else { "it" }
  parts = judged.filter(activity => score.trouble(activity) > 0).map(activity => {
    note = if protected.has(activity) { "" } else { " (not protected)" }
    "{written_trouble(score, activity).text()} for {activity.title()}{note}"
  })

  if parts.is_empty() {
    "Nobody would have had any trouble with {setting} from 0:00."
  } else {
    "With {setting} from 0:00, some trouble would have remained: {list_text(parts)}."
  }
}

// For the setting that's in use. One that keeps a queue from filling needn't drain one that's full,
// so a call or a game can be delayed now though it scored no trouble.
pub fn full_queue_warning(score: Score, experiences: [Experience]) -> Text? {
  delayed = experiences.filter(
    it => it.activity is :call | :game
      and it.mood != :off
      and score.trouble(it.activity) == 0
      and is_delayed(it.activity, it.reading)
  )
  if delayed.is_empty() { return none }
  verb = if delayed.size == 1 { "is" } else { "are" }
  "{list_text(delayed.map(it => it.activity.title()))} {verb} delayed now, even with this setting. "
    + "A queue that's already full may never empty. "
    + "It helps to shrink the queue briefly, and then put it back."
}

pub table fate_text(fate: Fate) -> Text {
  :best                       => "The best"
  :too_much_trouble(activity) => "Too much trouble for the {activity.name}"
  :too_little_data            => "Moves too little data"
  :more_trouble               => "Close, but more protected trouble in all"
  :more_remedies              => "A tie, but changes more remedies"
  :shorter_queue              => "A tie, but has a shorter queue"
  :lower_cap                  => "A tie, but has a lower cap"
}

pub table Figure | label: Str {
  call           | "Call trouble"
  game           | "Game trouble"
  film           | "Film trouble"
  uploads        | "Uploads"
  download       | "Download"
}

// A figure as it's written. Trouble is out of a time on, which a table can set apart.
pub data Written { amount: Text, time_on: Text? = none }

pub fn Written.text(self) -> Text {
  if @time_on is some(time) { "{@amount} of {time}" } else { @amount }
}

// What was never on has a dash.
pub fn written(figure: Figure, score: Score) -> Written {
  activity: Activity = match figure {
    :call => :call
    :game => :game
    :film => :film
    :uploads => return written_data(score.uploaded())
    :download => return written_data(score.downloaded())
  }

  if score.time_on(activity) == 0 {
    Written { amount: "–" }
  } else {
    written_trouble(score, activity)
  }
}

fn written_data(bytes: Int?) -> Written { Written { amount: bytes.map(megabytes_text) else "–" } }

fn written_trouble(score: Score, activity: Activity) -> Written {
  Written {
    amount: seconds_text(score.trouble(activity)),
    time_on: "{seconds_text(score.time_on(activity))} s",
  }
}

fn seconds_text(ms: Int) -> Text { "{(ms / 1000).with_commas()}{quarters_text(ms)}" }

pub fn moment_text(ms: Int) -> Text { "{clock_text(ms)}{quarters_text(ms)}" }

fn quarters_text(ms: Int) -> Text {
  require ms % 250 == 0

  ["", ".25", ".5", ".75"][ms % 1000 / 250]
}

// To the nearest tenth of a megabyte.
fn rounded(bytes: Int) -> Int { (bytes + 50_000) / 100_000 * 100_000 }

fn megabytes_text(bytes: Int) -> Text {
  tenths = rounded(bytes) / 100_000
  "{(tenths / 10).with_commas()}.{tenths % 10} MB"
}
