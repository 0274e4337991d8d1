// The house, with a room for each activity.
import ../experience { Experience, recent_ms }
import ../family { Activity }
import ../listing { listing_of, notable }
import ../reading { Reading, to_ms }
import ../session
import ../speed { delivered_megabits_if_on }
import ../traffic/film { full_buffer_ms }
import ../traffic/flow { habit }
import ../words { gigabyte_text, loss_text, ms_text, speed_text, wait_text }
import ./screens { Screen }

pub view House() {
  <section class="house" aria-label="The household">
    for experience in session.experiences { <Room experience={experience}/> }
  </section>
}

view Room(experience: Experience) {
  activity = experience.activity
  is_on = experience.mood != :off

  <article class="room of-{activity.name}" class.off={not is_on} aria-label={activity.title()}>
    <label class="door">
      <span>
        <strong>{activity.noun}</strong>
        <small>"{activity.device.owner}'s {activity.device.kind}"</small>
      </span>
      <input
        type="checkbox"
        role="switch"
        aria-label={activity.title()}
        checked={is_on}
        on.change={session.toggle(activity)}
      />
    </label>
    <div class="screen">
      <Screen experience={experience}/>
      <p class="mood is-{experience.mood.name}">{experience.word}</p>
    </div>
    if is_on {
      <Figures activity={activity} reading={experience.reading}/>
      <Causes activity={activity} reading={experience.reading}/>
    } else {
      <p class="muted idle">"Switch it on to see what it does to the others."</p>
    }
  </article>
}

view Figures(activity: Activity, reading: Reading) {
  <p class="figures">
    match habit(activity) {
      :steady(_, _) => {
        <strong>{reading.delay_ms.map(ms_text) else "…"}</strong>
        <small>"round trip, {loss_text(reading.loss)}"</small>
      }
      :bulk(direction) => {
        recent = session.evening.household.history.last(recent_ms)
        speed = delivered_megabits_if_on(activity, direction, recent)
        <strong>{speed.map(speed_text) else "…"}</strong>
        <small>{speed.map(gigabyte_text) else "getting going"}</small>
      }
      :streaming => {
        player = session.evening.household.flow(activity).player
        <strong>{player.showing()?.label else "…"}</strong>
        <small>"{player.buffered_ms() / 1000} of {full_buffer_ms / 1000} s buffered"</small>
      }
    }
  </p>
}

// Names the traffic that was sent while this activity's packets waited.
view Causes(activity: Activity, reading: Reading) {
  named = notable(reading.causes)
  listing = listing_of(reading.causes)

  <div class="causes">
    <h3>
      if not named.is_empty() {
        "Waits {wait_text(reading)} behind"
      } else if reading.delay_ms is none {
        "No wait measured yet"
      } else {
        "Hardly waits at all"
      }
    </h3>
    <div class="shares" aria-hidden="true">
      for cause in named {
        <span class="of-{cause.activity.name}" style.flex-grow={cause.microseconds}></span>
      }
    </div>
    <ul>
      for cause in listing.causes {
        <li class="of-{cause.activity.name}">
          <span>
            if cause.activity == activity { "Its own packets" } else { {cause.activity.title()} }
          </span>
          <span>{ms_text(to_ms(cause.microseconds))}</span>
        </li>
      }
      if listing.others_ms is some(ms) {
        <li class="others"><span>"Others"</span><span>{ms_text(ms)}</span></li>
      }
    </ul>
  </div>
}
