// The tables under the search's answer.
import fields
import extra/data_table
import ../answer { Figure, figure_text }
import ../score { Score }

const compared_columns = [
  data_table.column("name", "Score", sortable: false),
  data_table.column("happened", "What happened", sortable: false, numeric: true),
  data_table.column("nothing", "Do nothing", sortable: false, numeric: true),
  data_table.column("best", "The best", sortable: false, numeric: true),
]

data Compared { name: Text, happened: Text, nothing: Text, best: Text }

Compared is fields.Fields

// Each score is a column, so that the three stay side by side on a phone.
pub view ThreeScores(happened: Score, nothing: Score, best: Score) {
  live rows = Figure.all.map(figure => Compared {
    name: figure.label,
    happened: figure_text(figure, happened),
    nothing: figure_text(figure, nothing),
    best: figure_text(figure, best),
  })
  live table = data_table.table(@rows, row => row.name, compared_columns)

  <div class="three-scores">
    <data_table.Table table={@table} label="Three scores, side by side" cards={false}/>
  </div>
}
