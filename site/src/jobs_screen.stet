// Every possible job, with its cost and what has to come before it.
import icons { Icon }
import ../../share/funding { total_cost }
import ../../src/houses
import ../../src/jobs
import ./house_forms { SettingsDialog }
import ./house_layout { HouseLayout }
import ./job_table { JobTable }
import ./wording { price }

view JobsScreen(house_id: Text) at "/houses/{house_id}/jobs" in HouseLayout {
  live house = await Server.houses.overview(house_id)
  live sheet = await Server.jobs.list(house_id)
  live currency = @house.settings.currency
  var is_changing_budget = false

  <title>"Jobs at {@house.settings.name}"</title>
  <header>
    <hgroup>
      <h1>"Jobs and costs"</h1>
      <p>"Everything that could be done, as priced by {@house.builder}."</p>
    </hgroup>
    if @house.may_manage {
      <button on.click={@is_changing_budget = true}>"Change budget"</button>
    }
  </header>
  <dl class="stats">
    <div><dt>"The family's budget"</dt><dd>{price(@house.settings.budget, @currency)}</dd></div>
    <div><dt>"To do everything"</dt><dd>{price(total_cost(@sheet.jobs), @currency)}</dd></div>
    <div>
      <dt>"Projects to rank"</dt><dd>"{@sheet.jobs.count(job => job.kind == :project)}"</dd>
    </div>
  </dl>
  if @sheet.jobs.is_empty() {
    <div class="empty">
      <Icon name={icons.hammer}/>
      <h2>"No jobs yet"</h2>
    </div>
  } else {
    <JobTable jobs={@sheet.jobs} currency={@currency}/>
  }
  if @is_changing_budget {
    <SettingsDialog
      house_id={house_id}
      settings={@house.settings}
      on.close={@is_changing_budget = false}
    />
  }
}
