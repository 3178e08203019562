// Every possible job, with its cost and what has to come before it.
import icons { Icon }
import widgets/toasts
import ../../share/direction { isolated, quoted }
import ../../share/funding { total_cost }
import ../../share/job_list { Job, unbooked }
import ../../src/houses
import ../../src/jobs
import ./booking_controls { BookingDialog, BookingTask }
import ./house_forms { SettingsDialog }
import ./house_layout { HouseLayout }
import ./job_form { EditJobDialog, NewJobDialog }
import ./job_table { JobTable }
import ./wording { price }

view JobsScreen(house_id: Text) at "/houses/{house_id}/jobs" in HouseLayout {
  live house = await Server.houses.overview(house_id)
  live sheet = await Server.jobs.list(house_id)
  live currency = @house.settings.currency
  var is_changing_budget = false
  var is_adding = false
  var editing_id: Int? = none
  var opened: BookingTask? = none

  action remove(id: Int) {
    overlap if running

    title = @sheet.jobs.first_where(job => job.id == id)?.title else return
    await Server.jobs.remove(house_id, id)
    if await toasts.show_with_button("Removed {quoted(title)}", "Undo") {
      await Server.jobs.put_back(house_id, id)
    }
  }

  <title>"Jobs at {isolated(@house.settings.name)}"</title>
  <header>
    <hgroup>
      <h1>"Jobs and costs"</h1>
      <p>"Everything that could be done, as priced by {isolated(@house.builder)}."</p>
    </hgroup>
    if @house.may_manage {
      <button on.click={@is_changing_budget = true}>"Change budget"</button>
      <button class="primary" on.click={@is_adding = true}>
        <Icon name={icons.plus}/>"Add a job"
      </button>
    }
  </header>
  <dl class="stats">
    <div><dt>"Budget"</dt><dd>{price(@house.settings.budget, @currency)}</dd></div>
    <div><dt>"To do everything"</dt><dd>{price(total_cost(@sheet.jobs), @currency)}</dd></div>
    <div>
      <dt>"Projects to rank"</dt>
      <dd>"{unbooked(@sheet.jobs).count(job => job.kind == :project)}"</dd>
    </div>
  </dl>
  if @sheet.jobs.is_empty() {
    <div class="empty">
      <Icon name={icons.hammer}/>
      <h2>"No jobs yet"</h2>
      if @house.may_manage and @sheet.removed.is_empty() {
        <p>"Add them one by one, or begin with a typical list and change its prices."</p>
        <button on.click={await Server.jobs.add_typical(house_id)}>
          "Use typical farmhouse jobs"
        </button>
      }
    </div>
  } else {
    <JobTable
      jobs={@sheet.jobs}
      currency={@currency}
      may_change={@house.may_manage}
      on.change={@editing_id = value}
      on.remove={remove(value)}
      on.open={@opened = value}
    />
  }
  if @house.may_manage and not @sheet.removed.is_empty() {
    <RemovedJobs house_id={house_id} removed={@sheet.removed}/>
  }

  if @is_adding {
    <NewJobDialog house_id={house_id} sheet={@sheet} on.close={@is_adding = false}/>
  }

  // The form stays open if its job is removed on another device, so that no typing is lost.
  if (@sheet.jobs + @sheet.removed).first_where(job => job.id == @editing_id) is some(job) {
    <EditJobDialog house_id={house_id} sheet={@sheet} job={job} on.close={@editing_id = none}/>
  }
  if @opened is some(opened) {
    <BookingDialog
      house_id={house_id}
      jobs={@sheet.jobs + @sheet.removed}
      opened={opened}
      currency={@currency}
      on.close={@opened = none}
    />
  }
  if @is_changing_budget {
    <SettingsDialog
      house_id={house_id}
      settings={@house.settings}
      on.close={@is_changing_budget = false}
    />
  }
}

view RemovedJobs(house_id: Text, removed: [Job]) {
  <details>
    <summary>{removed.size.with_noun("removed job", "removed jobs")}</summary>
    <ul class="list" tabindex="-1">
      for job in removed {
        <li>
          <div>{isolated(job.title)}</div>
          <button
            class="small"
            aria-label="Put back {job.title}"
            on.click={await Server.jobs.put_back(house_id, job.id)}
          >
            "Put back"
          </button>
        </li>
      }
    </ul>
  </details>
}
