// The table that compares settings.
import icons { Icon }
import extra/data_table
import ../comparison { Outcome, RoundTrips, compared_ms, most_own_settings, outcomes }
import ../session
import ../words { ms_text, percent_text, settings_text, speed_text }

const columns = [
  data_table.column("name", "Settings", sortable: false),
  data_table.column("call.delay_ms", "Maya's call", width: 100, numeric: true),
  data_table.column("game.delay_ms", "Leo's game", width: 100, numeric: true),
  data_table.column("film", "Gran's film", width: 100, numeric: true),
  data_table.column("upload_megabits", "Uploads", width: 100, numeric: true),
  data_table.column("download_megabits", "Download", width: 100, numeric: true),
  data_table.actions_column("Choose", width: 110),
]

live rows = outcomes(session.evening, session.settings)

fn id_of(row: Outcome) -> Text {
  if row.origin == :actual { "actual" } else { settings_text(row.settings) }
}

pub view WhatIf() {
  live table = data_table.table(@rows, id_of, columns)

  <section class="panel what-if" aria-label="Comparison">
    <h2>"What if?"</h2>
    <p class="lead">
      "Each row replays this same evening, with every start and stop at the same moment, and the router left on other settings. "
      "The figures are for the last {compared_ms / 1000} seconds."
    </p>
    <data_table.Table table={@table} label="How each setting does">
      view cell(row, field) { <Cell row={row} field={field}/> }
    </data_table.Table>
    <AddOwn/>
  </section>
}

view Cell(row: Outcome, field: Str) {
  match field {
    "name" => <Name row={row}/>
    "call.delay_ms" => <Delay trips={row.call}/>
    "game.delay_ms" => <Delay trips={row.game}/>
    "film" => <Picture row={row}/>
    "upload_megabits" => <Speed megabits={row.upload_megabits}/>
    "download_megabits" => <Speed megabits={row.download_megabits}/>
    else => if row.origin != :actual { <Buttons row={row}/> }
  }
}

view Name(row: Outcome) {
  <div class="two-lines name">
    <strong>{row.name}</strong>
    <small>
      if row.replayed_percent < 100 {
        "Replaying, {row.replayed_percent}%"
      } else if row.origin == :actual {
        "with your changes"
      } else {
        {settings_text(row.settings)}
      }
    </small>
  </div>
}

view Delay(trips: RoundTrips) {
  if trips.mood == :off {
    "–"
  } else {
    <div class="two-lines">
      <span class="mood is-{trips.mood.name}">{trips.delay_ms.map(ms_text) else "…"}</span>
      <small>"{percent_text(trips.lost_percent)} lost"</small>
    </div>
  }
}

view Speed(megabits: F64?) {
  <span>{megabits.map(speed_text) else "–"}</span>
}

view Picture(row: Outcome) {
  if row.film_mood == :off {
    "–"
  } else {
    <div class="two-lines">
      <span class="mood is-{row.film_mood.name}">
        if row.film_mood == :starting { "Starting" } else { {row.film?.label else "Buffering"} }
      </span>
      <small>
        if row.film_stalled_ms == 0 {
          "no stops"
        } else {
          "stopped {row.film_stalled_ms.ceil_div(1000)} s"
        }
      </small>
    </div>
  }
}

view Buttons(row: Outcome) {
  described = settings_text(row.settings)

  <div class="buttons">
    if row.origin == :own {
      <button
        class="ghost icon small"
        aria-label="Remove {described}"
        on.click={session.stop_comparing(row.settings)}
      >
        <Icon name={icons.x}/>
      </button>
    }
    <button
      class="small use"
      aria-label="Use {described}"
      aria-pressed={row.settings == session.settings}
      on.click={session.adjust(row.settings)}
    >
      if row.settings == session.settings { "In use" } else { "Use" }
    </button>
  </div>
}

view AddOwn() {
  live is_listed = session.evening.is_comparing(session.settings)

  <footer>
    <button
      disabled={@is_listed or not session.has_room_to_compare}
      on.click={session.compare_current()}
    >
      <Icon name={icons.plus}/>"Add my settings"
    </button>
    <small>
      if @is_listed {
        "They're in the table. Change a remedy to make a mix of your own."
      } else if not session.has_room_to_compare {
        "There's room for {most_own_settings} of your own, so remove one first."
      } else {
        "Replays the evening with a {settings_text(session.settings)}."
      }
    </small>
  </footer>
}
