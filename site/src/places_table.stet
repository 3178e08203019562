// Everyone's ranking side by side, so that the points can be checked.
import fields
import extra/data_table
import ../../share/direction { isolated }
import ../../src/plan { Poll }
import ./change_marks { ShortChangeMark }
import ./wording

// `points` is none for a project that nobody has compared.
data Row { at: Int, id: Int, title: Text, points: Int? }

Row is fields.Fields

pub view PlacesTable(poll: Poll) {
  live columns = [data_table.column("title", "Project", cell_class: "wrap")]
    + poll.voters.map(
      voter => data_table.column(voter.id, isolated(voter.name), numeric: true, has_data: false)
    )
    + [data_table.column("points", "Points", cell_class: "wrap")]
  live rows = List.filled_by(poll.ranking.size, at => Row {
    at,
    id: poll.ranking[at].project.id,
    title: poll.ranking[at].project.title,
    points: if poll.ranking[at].is_compared { poll.ranking[at].points } else { none },
  })

  live table = data_table.table(@rows, row => "{row.at}", @columns, is_paged: false)

  <data_table.Table table={@table} label="Each relative's ranking" cards={false} class="pin-first">
    view cell(row, field) {
      if field == "title" {
        {isolated(row.title)} " " <ShortChangeMark poll={poll} project={row.id}/>
      } else if field == "points" and row.points is none {
        <span class="muted">{wording.not_compared}</span>
      } else {
        {place_given(poll, row.at, field) else @table.cell_text(row, field)}
      }
    }
  </data_table.Table>
}

fn place_given(poll: Poll, row: Int, voter_id: Str) -> Text? {
  column = try poll.voters.find_where(voter => voter.id == voter_id)
  score = try poll.ranking.get(row)
  wording.place(try score.places.get(column), poll.ranking.size)
}
