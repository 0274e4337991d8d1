// What the roof says, in plain sentences.
import ./experience { Experience }
import ./family { Activity, Device }
import ./filling { Filling }
import ./loss { Loss }
import ./reading { Cause, to_ms }
import ./suggestion { Suggestion }
import ./verdict { Trouble, Verdict, is_too_slow_for_4k, own_wait_ms }
import ./words { list_text, ms_text, percent_text, queue_size_text, tenths_text, wait_text }

// The headline comes in phrases, since the page gives some of them a color.
pub type Phrase = plain(Text) | relief(Text) | culprit(Text, Activity)

pub fn headline(verdict: Verdict) -> List<Phrase> {
  match verdict {
    :quiet => [:plain("Nobody. The house is quiet.")]
    :smooth => [:relief("Nobody."), :plain(" All is well.")]
    :too_soon => [:plain("It's too soon to tell.")]
    :troubled(victim, trouble) =>
      who_did(trouble.named()) + [Phrase.plain(suffering_text(victim, trouble))]
  }
}

// Each person is named once, in the color of their first activity.
fn who_did(named: [Activity]) -> List<Phrase> {
  people = Device.all.filter_map(device => named.first_where(activity => activity.device == device))
  var phrases = List<Phrase>()
  for i, activity in people {
    if i > 0 {
      phrases.push(:plain(if i == people.size - 1 { " and " } else { ", " }))
    }

    phrases.push(:culprit(activity.device.owner, activity))
  }

  if not people.is_empty() { phrases.push(:plain(" did. ")) }
  phrases
}

fn suffering_text(victim: Experience, trouble: Trouble) -> Text {
  state: Text = match trouble {
    :held_up(_) => victim.word.lower_ascii()
    :losing_packets(_) => "losing packets"
    :short_of_speed(_) => "short of speed"
    :recovering => "recovering"
  }

  "{victim.activity.title()} is {state}."
}

// What the headline rests on.
pub fn evidence_text(verdict: Verdict) -> Text {
  match verdict {
    :quiet => "Switch something on, and its packets will go straight through."
    :smooth => "No call, game or film is in trouble just now."
    :too_soon =>
      "A call, a game or a film is just starting, or its packets have yet to get through."
    :troubled(victim, :held_up(named)) => held_up_text(victim, named)
    :troubled(victim, :losing_packets(filling)) =>
      dropping_text(victim.reading.loss) + filling_text(filling)
    :troubled(_, :short_of_speed(filling)) => shortfall_text(filling)
    :troubled(_, :recovering) =>
      "It's fetching 4K again, but first it has to play what it fetched while the line was slow."
  }
}

fn held_up_text(victim: Experience, named: [Cause]) -> Text {
  var text = "An average round trip waits {wait_text(victim.reading)}, mostly in the {victim.reading.longer_queue.noun} queue."
  if not named.is_empty() {
    cost = ms_text(to_ms(named.sum(cause => cause.microseconds)))
    text.add(
      " For {cost} of that, the line is sending {list_text(named.map(cause => cause.activity.title()))}."
    )
  }

  if own_wait_ms(victim) is some(ms) {
    text.add(" The {victim.activity.name} waits {ms_text(ms)} behind its own packets.")
  }

  text
}

// Only a film is ever short of speed, since a call or a game that's in trouble is delayed or
// losing.
fn shortfall_text(filling: Filling) -> Text {
  var text = if filling.fillers.is_empty() {
    "Little of anyone else's traffic is ahead of it, but it isn't getting all the data that it needs."
  } else {
    "It isn't getting all the data that it needs." + filling_text(filling)
  }

  if is_too_slow_for_4k(filling.capacity_tenths) {
    text.add(
      " At {tenths_text(filling.capacity_tenths)} Mbit/s coming down, the line is too slow for 4K."
    )
  }

  text
}

fn dropping_text(loss: Loss) -> Text {
  "The router has no room for {percent_text(loss.percent())} of them {loss.direction.way}, and drops them."
}

// A further sentence, if anyone is filling the line.
fn filling_text(filling: Filling) -> Text {
  if filling.fillers.is_empty() { return "" }
  var speeds = List<Text>()
  for i, filler in filling.fillers {
    verb = if i == 0 { " is using" } else { "" }
    speeds.push("{filler.activity.title()}{verb} {filler.megabits.to_fixed(1)}")
  }

  " {list_text(speeds)} of the {tenths_text(filling.capacity_tenths)} Mbit/s {filling.direction.way}."
}

pub fn reason_text(suggestion: Suggestion) -> Str {
  match suggestion {
    :start(:call) => "A call is the first to notice a queue."
    :start(:backup) => "It only takes one upload."
    :start(:sync) => "What if the upload is on her own laptop?"
    :start(_) => "Is a download as bad as an upload?"
    :take_turns => "What if nobody could hog the queue?"
    :cap_transfers(_, :beside_her_sync) => "Fair turns can't part two things on one laptop."
    :cap_transfers(_, :overloaded_line) =>
      "A queue only builds when the line is asked for too much."
    :shorten_queue(_) => "A shorter queue can't hold as long a wait."
  }
}

pub fn button_text(suggestion: Suggestion) -> Text {
  match suggestion {
    :start(activity) => "Now start {activity.title()}"
    :take_turns => "Try fair turns"
    :cap_transfers(percent, _) => "Try a cap of {percent}%"
    :shorten_queue(step) => "Try a {queue_size_text(step)} queue"
  }
}
