// Lets anyone see what another budget would buy. It runs the server's own funding code in the page.
import ../../share/funding { Plan, booked_cost, total_cost }
import ../../share/money { Money, max_money }
import ../../src/plan { Report }
import ./fields { Field }
import ./wording { price, titles }

// `shown` is none if the budget is too small for the booked work.
pub view WhatIf(edit budget: Money, report: Report, shown: Plan?, on.close) {
  // A budget that pays for every job, once its contingency is set aside.
  live enough = (total_cost(report.jobs) * 100).ceil_div(100 - report.contingency)
  live most = @enough.clamp(report.budget, max_money).ceil_div(100) * 100
  live booked = booked_cost(report.jobs)

  <div class="prompt what-if">
    <Field label="If the budget were" inputmode="numeric" value={edit @budget} autofocus/>
    <input
      type="range"
      aria-label="Slide the budget"
      min="0"
      max={@most}
      step="100"
      value={edit @budget}
    />
    <button on.click={on.close()}>"Back to {price(report.budget, report.currency)}"</button>
    <p role="status">
      "This is only a trial, and nobody else sees it."
      if shown is some(trial) {
        gained = trial.work.filter(job => not report.plan.paid.has(job.id))
        lost = report.plan.work.filter(job => not trial.paid.has(job.id))
        if not gained.is_empty() { <span class="success">" It adds {titles(gained)}."</span> }
        if not lost.is_empty() { <span class="danger">" It drops {titles(lost)}."</span> }
      } else {
        <span class="danger">
          " It's {price(@booked - @budget, report.currency)} short of the booked work, which costs {price(@booked, report.currency)}, so there's no plan."
        </span>
      }
    </p>
  </div>
}
