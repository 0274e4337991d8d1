// A chart of one activity's waits over the last minute, above what was going on at the time.
import widgets/tabs
import ../family { Activity }
import ../history { kept_samples }
import ../reading { to_ms }
import ../session
import ../timeline { Column, ceiling_ms, columns, settings_used, times_running }
import ../words { ms_text, settings_text }

var chosen = Activity.call

live samples = session.evening.household.history.samples
live drawn = columns(@samples, @chosen, session.evening.household.plan)
live top_ms = ceiling_ms(@drawn)

pub view Chart() {
  <section class="panel" aria-label="The last minute">
    <h2>"Who was in the way?"</h2>
    <p class="lead">
      "The wait on each round trip, colored by whose traffic was sent in the meantime."
    </p>
    <tabs.Tabs
      id="waits"
      aria-label="Whose waits"
      items={Activity.all}
      selected={@chosen}
      on.select={@chosen = value}
    >
      view label(activity) { <span class="tab-label">{activity.noun}</span> }
    </tabs.Tabs>
    <tabs.Panel id="waits">
      <div class="chart">
        <Waits/>
        <Stretches/>
        <div class="times">
          <span>"A minute ago"</span><span>"30 s ago"</span><span>"Now"</span>
        </div>
      </div>
    </tabs.Panel>
  </section>
}

view Waits() {
  live longest = to_ms(@drawn.map(column => column.waits.sum()).max() else 0)

  <div class="scale" aria-hidden="true">
    for ms in [@top_ms, @top_ms / 2, 0] { <span>{ms_text(ms)}</span> }
  </div>
  <div class="plot">
    <svg
      viewBox="0 0 {kept_samples} 100"
      preserveAspectRatio="none"
      role="img"
      aria-label="In the last minute, {@chosen.title()} waited up to {ms_text(@longest)}"
    >
      for activity in Activity.all {
        <path class="of-{activity.name}" d={band(@drawn, activity, @top_ms)}/>
      }
    </svg>
    if @longest == 0 {
      <p class="muted">"No wait has been measured for {@chosen.title()} in the last minute."</p>
    }
  </div>
}

// One cause's part of each column, stacked on those that come before it, as an SVG path.
fn band(columns: [Column], cause: Activity, top_ms: Int) -> Text {
  var path = ""
  for column in columns {
    wait = column.waits[Int(cause)]
    if wait == 0 { continue }
    top = 100.0 - F64(column.waits[..Int(cause)].sum() + wait) / F64(top_ms * 10)
    height = F64(wait) / F64(top_ms * 10)
    path.add("M{column.at} {top.to_fixed(2)}h1v{height.to_fixed(2)}h-1z")
  }

  path
}

fn percent(columns: Int) -> F64 { (F64(columns * 100) / F64(kept_samples)).round_to(2) }

view Stretches() {
  for activity in Activity.all {
    <span class="name of-{activity.name}">{activity.noun}</span>
    <div class="track of-{activity.name}">
      for i, stretch in times_running(@samples, activity) key i {
        <span
          style.left="{percent(stretch.from)}%"
          style.width="{percent(stretch.to - stretch.from)}%"
        ></span>
      }
    </div>
  }
  <span class="name">"router"</span>
  <div class="track settings">
    for i, stretch in settings_used(@samples) key i {
      <span
        style.left="{percent(stretch.from)}%"
        style.width="{percent(stretch.to - stretch.from)}%"
      >
        {settings_text(stretch.value)}
      </span>
    }
  </div>
}
