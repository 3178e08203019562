import fields
import icons { Icon }
import extra/data_table
import ../../share/job_list { Area, Job }
import ../../share/money { Currency }
import ./area_icon { AreaIcon }
import ./wording { price, titles }

data Row {
  id: Int,
  title: Text,
  note: Text,
  area: Area,
  is_preparation: Bool,
  needs: Text,
  cost: Int,
}

Row is fields.Fields

fn row_for(job: Job, jobs: [Job]) -> Row {
  Job { id, title, note, area, cost, .. } = job
  needs = titles(jobs.filter(other => job.needs.has(other.id)))
  Row { id, title, note, area, is_preparation: job.kind == :preparation, needs, cost }
}

// Each handler is given a job's id.
pub view JobTable(
  jobs: List<Job>,
  currency: Currency,
  may_change: Bool,
  on.change: Int,
  on.remove: Int,
) {
  live columns = [
    data_table.column("title", "Job", cell_class: "wrap"),
    data_table.column("needs", "Comes after", width: 280, cell_class: "wrap"),
    data_table.column("cost", "Price", width: 140),
    data_table.actions_column("Change", width: 104),
  ].filter(column => may_change or not column.is_actions)
  live rows = jobs.map(job => row_for(job, jobs))
  live table = data_table.table(@rows, row => "{row.id}", @columns, is_paged: false)

  <data_table.Table table={@table} label="All the jobs">
    view cell(row, field) {
      match field {
        "title" => <JobName row={row}/>
        "needs" => <span class="needs muted">
          if row.needs.is_empty() { "—" } else { {row.needs} }
        </span>
        "cost" => <span class="price">{price(row.cost, currency)}</span>
        else => <div class="buttons">
          <button class="ghost icon" aria-label="Edit {row.title}" on.click={on.change(row.id)}>
            <Icon name={icons.pencil}/>
          </button>
          <button class="ghost icon" aria-label="Remove {row.title}" on.click={on.remove(row.id)}>
            <Icon name={icons.trash_2}/>
          </button>
        </div>
      }
    }
  </data_table.Table>
}

view JobName(row: Row) {
  <div class="job">
    <AreaIcon area={row.area}/>
    <div>
      <strong>{row.title}</strong>
      if row.is_preparation { " " <span class="badge">"Preparation"</span> }
      <small class="muted">{row.note}</small>
    </div>
  </div>
}
