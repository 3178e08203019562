import fields
import icons { Icon }
import extra/data_table
import ../../share/direction { isolated }
import ../../share/job_list { Job }
import ../../share/money { Currency }
import ./area_icon { AreaIcon }
import ./booking_controls { BookingButton, BookingTask }
import ./booking_marks { BookingNotes, Stage }
import ./wording { price, titles }

// What the table sorts by.
data Row { id: Int, title: Text, needs: Text, cost: Int }

Row is fields.Fields

fn row_for(job: Job, jobs: [Job]) -> Row {
  needs = titles(jobs.filter(other => job.needs.has(other.id)))
  Row { id: job.id, title: job.title, needs, cost: job.charge() }
}

// `on.change` and `on.remove` are given a job's id.
pub view JobTable(
  jobs: List<Job>,
  currency: Currency,
  may_change: Bool,
  on.change: Int,
  on.remove: Int,
  on.open: BookingTask,
) {
  live columns = [
    data_table.column("title", "Job", cell_class: "wrap"),
    data_table.column("needs", "Comes after", width: 220, cell_class: "wrap"),
    data_table.column("cost", "Price", width: 140),
    data_table.actions_column("Change", width: 104),
  ].filter(column => may_change or not column.is_actions)
  live rows = jobs.map(job => row_for(job, jobs))
  live table = data_table.table(@rows, row => "{row.id}", @columns, is_paged: false)

  <data_table.Table table={@table} label="All the jobs">
    view cell(row, field) {
      job = jobs.first_where(it => it.id == row.id) else return
      match field {
        "title" => <JobName
          job={job}
          currency={currency}
          may_book={may_change}
          on.open={on.open(value)}
        />
        "needs" => <span class="needs muted">
          if row.needs.is_empty() { "—" } else { {row.needs} }
        </span>
        "cost" => <span class="price">{price(row.cost, currency)}</span>
        else => <div class="buttons">
          <button class="ghost icon" aria-label="Edit {row.title}" on.click={on.change(row.id)}>
            <Icon name={icons.pencil}/>
          </button>
          if not job.is_booked() {
            <button class="ghost icon" aria-label="Remove {row.title}" on.click={on.remove(row.id)}>
              <Icon name={icons.trash_2}/>
            </button>
          }
        </div>
      }
    }
  </data_table.Table>
}

view JobName(job: Job, currency: Currency, may_book: Bool, on.open: BookingTask) {
  <div class="job">
    <AreaIcon area={job.area}/>
    <div>
      <strong>{isolated(job.title)}</strong>
      if job.kind == :preparation { " " <span class="badge">"Preparation"</span> }
      if job.booking is some(booking) { " " <Stage booking={booking}/> }
      if may_book { " " <BookingButton job={job} on.open={on.open(value)}/> }
      <small class="muted">{isolated(job.note)}</small>
      <BookingNotes job={job} currency={currency}/>
    </div>
  </div>
}
