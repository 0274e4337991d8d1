// The tables under the search's answer.
import fields
import extra/data_table
import ../answer { Figure, Written, fate_text, written }
import ../choice { Fate }
import ../score { Score }
import ../search { Trial }
import ../words { settings_text }

const compared_columns = [
  data_table.column("name", "Score", sortable: false),
  data_table.column("happened.amount", "What happened", sortable: false, numeric: true),
  data_table.column("nothing.amount", "Do nothing", sortable: false, numeric: true),
  data_table.column("best.amount", "The best", sortable: false, numeric: true),
]

data Compared { name: Text, happened: Written, nothing: Written, best: Written }

Compared is fields.Fields

// Each score is a column, so that the three stay side by side on a phone.
pub view ThreeScores(happened: Score, nothing: Score, best: Score) {
  live rows = Figure.all.map(figure => Compared {
    name: figure.label,
    happened: written(figure, happened),
    nothing: written(figure, nothing),
    best: written(figure, best),
  })

  live table = data_table.table(@rows, row => row.name, compared_columns)

  <div class="three-scores">
    <data_table.Table table={@table} label="Three scores, side by side" cards={false}>
      view cell(row, field) {
        match field {
          "happened.amount" => <Amount figure={row.happened}/>
          "nothing.amount" => <Amount figure={row.nothing}/>
          "best.amount" => <Amount figure={row.best}/>
          else => "{row.name}"
        }
      }
    </data_table.Table>
  </div>
}

view Amount(figure: Written) {
  {figure.amount}
  if figure.time_on is some(time) { <span class="time-on">" of {time}"</span> }
}

const tried_columns = [
  data_table.column("name", "Setting", sortable: false, cell_class: "wrap"),
  data_table.column("call", Figure.call.label, sortable: false, numeric: true),
  data_table.column("game", Figure.game.label, sortable: false, numeric: true),
  data_table.column("film", Figure.film.label, sortable: false, numeric: true),
  data_table.column("uploads", Figure.uploads.label, sortable: false, numeric: true),
  data_table.column("download", Figure.download.label, sortable: false, numeric: true),
]

data Tried {
  name: Text,
  fate: Text,
  is_best: Bool,
  call: Text,
  game: Text,
  film: Text,
  uploads: Text,
  download: Text,
}

Tried is fields.Fields

fn row_of(trial: Trial, fate: Fate) -> Tried {
  Tried {
    name: settings_text(trial.settings),
    fate: fate_text(fate),
    is_best: fate == :best,
    call: written(:call, trial.score).text(),
    game: written(:game, trial.score).text(),
    film: written(:film, trial.score).text(),
    uploads: written(:uploads, trial.score).text(),
    download: written(:download, trial.score).text(),
  }
}

pub view AllTried(trials: List<Trial>, fates: List<Fate>) {
  live rows = List.filled_by(trials.size, i => row_of(trials[i], fates[i]))
  live one_page = data_table.Query { page_size: trials.size }
  live table = data_table.table(@rows, row => row.name, tried_columns, @one_page)

  <details class="all-tried">
    <summary>"All {trials.size} settings tried"</summary>
    <data_table.Table table={@table} label="Every setting tried" class="in-pane">
      view cell(row, field) {
        if field == "name" {
          <div class="setting" class.best={row.is_best}>
            <strong>{row.name}</strong>
            <small>{row.fate}</small>
          </div>
        } else {
          {@table.cell_text(row, field)}
        }
      }
    </data_table.Table>
  </details>
}
