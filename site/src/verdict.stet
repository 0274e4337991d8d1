// Answers the page's question: who is in trouble, what kind, and whose doing it is.
import ./experience { Experience, is_delayed, noticeable_loss_percent }
import ./family { Activity, judged }
import ./filling { Filling }
import ./reading { Cause, Reading, to_ms }
import ./settings { Direction }
import ./traffic/film { Quality }

// A film that waits less than this for others is slow for some other reason.
const film_patience_microseconds = 20_000

// So is one that has others to thank for less than this much of its wait, since a film fills a
// queue by itself.
const film_patience_percent = 25

// Nobody is named for a wait that's all behind the victim's own packets.
pub type Trouble =
  | held_up(List<Cause>)
  | losing_packets(Filling)
  | short_of_speed(Filling)
  | recovering

pub type Verdict = quiet | smooth | too_soon | troubled(Experience, Trouble)

pub fn verdict_on(experiences: [Experience]) -> Verdict {
  claim if result is :troubled(victim, trouble) {
    victim.mood.is_troubled()
      and (any experience in experiences { identical(experience, victim) })
      and looks_the_right_way(trouble, victim)
      and if trouble is :held_up(named) { is_fair_to_name(named, victim) }
  }

  // All is well just when something is on, and each call, game or film that's on is known to be
  // good.
  claim (result == :quiet) == every experience in experiences { experience.mood == :off }
  claim (result == :smooth)
    == (result != :quiet and every experience in experiences {
      if experience.activity is :call | :game | :film { experience.mood is :off | :good }
    })

  // Trouble is told once there's a round trip to judge by, and nobody is let off without one.
  claim result is :troubled(_, _) or every experience in experiences {
    if experience.activity is :call | :game | :film { has_nothing_to_tell(experience) }
  }

  claim if result is :troubled(victim, :short_of_speed(_)) { victim.reading.delay_ms is not none }

  // Trouble is put down to waiting just when the victim is kept waiting.
  claim if result is :troubled(victim, trouble) and not victim.is_recovering {
    (trouble is :held_up(_)) == is_kept_waiting(victim)
  }

  for rank, activity in judged {
    invariant every it in experiences {
      not judged[..rank].has(it.activity) or has_nothing_to_tell(it)
    }

    for experience in experiences {
      if experience.activity != activity or not experience.mood.is_troubled() { continue }
      if trouble_of(experience) is some(trouble) { return :troubled(experience, trouble) }
    }
  }

  if experiences.all(it => it.mood == :off) { return :quiet }
  is_in_doubt = experiences.any(it => judged.has(it.activity) and it.mood is not :off | :good)
  if is_in_doubt { :too_soon } else { :smooth }
}

spec fn has_nothing_to_tell(experience: Experience) -> Bool {
  experience.mood is not :strained | :bad or experience.reading.delay_ms is none
}

// A call or a game suffers from any long wait, whoever's packets it's behind. A film fills a queue
// by itself, so only a real share of others' traffic counts.
spec fn is_kept_waiting(victim: Experience) -> Bool {
  Reading { causes, delay_ms, .. } = victim.reading
  others =
    causes.filter(cause => cause.activity != victim.activity).sum(cause => cause.microseconds)
  match victim.activity {
    :film => others >= 20_000 and 100 * others >= 25 * causes.sum(cause => cause.microseconds)
    :game => delay_ms is some(ms) and ms >= 100
    else => delay_ms is some(ms) and ms >= 150
  }
}

// Whether all who are named are among the victim's causes, with the same shares, and none is named
// while another who cost more is let off. Someone is named if anyone else cost anything. What they
// cost is then part of the wait, and no more.
spec fn is_fair_to_name(named: [Cause], victim: Experience) -> Bool {
  causes = victim.reading.causes
  (every cause in named { causes.has(cause) and cause.activity != victim.activity })
    and (every cause in named, other in causes {
      other.activity == victim.activity
        or other.microseconds < cause.microseconds
        or named.has(other)
    })
    and if every cause in causes { cause.microseconds >= 0 } {
      named.is_empty() == causes.all(cause => cause.activity == victim.activity)
        and named.sum(cause => cause.microseconds) <= causes.sum(cause => cause.microseconds)
    }
}

// Loss is put down to those who fill the direction that's losing, and a want of speed to those who
// fill the way down.
spec fn looks_the_right_way(trouble: Trouble, victim: Experience) -> Bool {
  match trouble {
    :losing_packets(filling) =>
      identical(filling, victim.fillings[Int(victim.reading.loss.direction)])
    :short_of_speed(filling) => identical(filling, victim.fillings[Int(Direction.down)])
    else => true
  }
}

// This is none while there's too little to go on, since a wait is measured only once it's over.
fn trouble_of(experience: Experience) -> Trouble? {
  claim if result is some(:held_up(named)) { is_fair_to_name(named, experience) }

  if experience.is_recovering { return :recovering }
  Experience { activity, reading, fillings, .. } = experience
  others = reading.causes.filter(cause => cause.activity != activity)
  is_held_up = if activity == :film {
    cost = others.sum(cause => cause.microseconds)
    cost >= film_patience_microseconds
      and 100 * cost >= film_patience_percent * reading.causes.sum(cause => cause.microseconds)
  } else {
    is_delayed(activity, reading)
  }

  if is_held_up {
    worst = others.first() else return :held_up([])

    // These are in the family's order, so that two who are about equal don't keep changing places.
    var named = others.filter(cause => cause.microseconds * 2 >= worst.microseconds)
    named.sort_by(cause => Int(cause.activity))
    return :held_up(named)
  }

  if reading.loss.reaches(noticeable_loss_percent) {
    return :losing_packets(fillings[Int(reading.loss.direction)])
  }

  if reading.delay_ms is none { none } else { :short_of_speed(fillings[Int(Direction.down)]) }
}

// How long the victim waits behind its own packets, if that's over half of its wait.
pub fn own_wait_ms(victim: Experience) -> Int? {
  causes = victim.reading.causes
  own = try causes.first_where(cause => cause.activity == victim.activity)
  is_most = own.microseconds * 2 > causes.sum(cause => cause.microseconds)
  if is_most { to_ms(own.microseconds) } else { none }
}

// A film has to arrive faster than it's played, or its buffer never fills.
pub fn is_too_slow_for_4k(down_tenths: Int) -> Bool {
  down_tenths * 100 <= Quality.highest.kilobits
}

// Whom the roof names for a trouble.
pub fn Trouble.named(self) -> List<Activity> {
  match self {
    :held_up(causes) => causes.map(cause => cause.activity)
    :losing_packets(filling) | :short_of_speed(filling) =>
      filling.fillers.map(filler => filler.activity)
    :recovering => []
  }
}

// The way in which the trouble lies.
pub fn Trouble.direction(self, victim: Experience) -> Direction {
  match self {
    :held_up(_) => victim.reading.longer_queue
    :losing_packets(_) => victim.reading.loss.direction
    :short_of_speed(_) | :recovering => :down
  }
}
