// Lets anyone see what another budget would buy. It runs the server's own funding code in the page.
import ../../share/funding { Plan, total_cost }
import ../../share/money { Money, max_money }
import ../../src/plan { Report }
import ./layout { Field }
import ./wording { price, titles }

pub view WhatIf(edit budget: Money, report: Report, shown: Plan, on.close) {
  live most = total_cost(report.jobs).clamp(report.budget, max_money).ceil_div(100) * 100
  live gained = shown.work.filter(job => not report.plan.paid.has(job.id))
  live lost = report.plan.work.filter(job => not shown.paid.has(job.id))

  <div class="prompt what-if">
    <Field label="If the budget were" inputmode="numeric" value={edit @budget} autofocus/>
    <input
      type="range"
      aria-label="Slide the budget"
      min="0"
      max={@most}
      step="100"
      value={edit @budget}
    />
    <button on.click={on.close()}>"Back to {price(report.budget, report.currency)}"</button>
    <p role="status">
      "This is only a trial, and nobody else sees it."
      if not @gained.is_empty() { <span class="success">" It adds {titles(@gained)}."</span> }
      if not @lost.is_empty() { <span class="danger">" It drops {titles(@lost)}."</span> }
    </p>
  </div>
}
