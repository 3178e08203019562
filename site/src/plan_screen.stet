// What the family's answers and its budget add up to.
import icons { Icon }
import ../../share/contingency { Percent, full_set_aside }
import ../../share/direction { isolated }
import ../../share/funding { Plan, booked_cost, total_cost }
import ../../share/money { Currency, Money }
import ../../src/houses
import ../../src/plan
import ./booked_work { BookedWork }
import ./booking_controls { BookingDialog, BookingTask }
import ./disputes { Disputes }
import ./house_layout { HouseLayout }
import ./next_step { NextStep }
import ./plan_asides { OrderOfWork, Turnout }
import ./plan_ranking { BudgetBar, FamilyRanking }
import ./what_if { WhatIf }
import ./wording { price }

view PlanScreen(house_id: Text) at "/houses/{house_id}" in HouseLayout {
  live house = await Server.houses.overview(house_id)
  live report = await Server.plan.show(house_id)
  live poll = @report.poll
  var is_trying = false
  var trial_budget: Money = 0
  var opened: BookingTask? = none
  live may_book = @house.may_manage and not @is_trying
  live wishes = @report.plan.turns.map(turn => turn.project)
  live has_bookings = @report.jobs.any(job => job.is_booked())
  live has_plan = @has_bookings or not @wishes.is_empty()
  live tried: Plan? = if not @is_trying {
    @report.plan
  } else if booked_cost(@report.jobs) <= @trial_budget {
    funding.fund(@report.jobs, @wishes, @trial_budget, @report.contingency)
  } else {
    none
  }

  <title>"The plan for {isolated(@house.settings.name)}"</title>
  <header>
    <hgroup>
      <h1>"The plan for {isolated(@house.settings.name)}"</h1>
      <p>"Funded from the family's favorite down, skipping whatever won't fit."</p>
    </hgroup>
    if not @is_trying and @has_plan {
      <button class="no-print" on.click={(@is_trying, @trial_budget) = (true, @report.budget)}>
        <Icon name={icons.sliders_horizontal}/>"Try another budget"
      </button>
    }
    <button class="ghost wide-only no-print" on.click={Window.print()}>
      <Icon name={icons.printer}/>"Print"
    </button>
  </header>
  if @is_trying {
    <WhatIf
      budget={edit @trial_budget}
      report={@report}
      shown={@tried}
      on.close={@is_trying = false}
    />
  } else {
    <NextStep house_id={house_id} house={@house} report={@report}/>
  }
  if @opened is some(opened) {
    <BookingDialog
      house_id={house_id}
      jobs={@report.jobs}
      opened={opened}
      currency={@report.currency}
      on.close={@opened = none}
    />
  }

  shown = @tried else return

  <Totals
    shown={shown}
    budget={if @is_trying { @trial_budget } else { @report.budget }}
    percent={@report.contingency}
    currency={@report.currency}
  />
  if not @has_plan {
    <div class="empty">
      <Icon name={icons.clipboard_list}/>
      <h2>"No plan yet"</h2>
      <p>"It will take shape here with the family's first answer."</p>
    </div>
    return
  }

  <BudgetBar shown={shown} percent={@report.contingency} currency={@report.currency}/>
  <div class="with-aside">
    <div class="stack roomy">
      if @has_bookings {
        <BookedWork report={@report} may_book={@may_book} on.open={@opened = value}/>
      }
      if not @poll.ranking.is_empty() {
        <FamilyRanking
          report={@report}
          shown={shown}
          may_book={@may_book}
          on.open={@opened = value}
        />
        <Disputes poll={@poll}/>
      } else if @report.jobs.any(job => job.kind == :project and not job.is_booked()) {
        <p class="empty">"The rest of the plan will take shape with the family's first answer."</p>
      }
    </div>
    <aside class="stack roomy">
      <OrderOfWork work={shown.work} currency={@report.currency}/>
      if not @poll.ranking.is_empty() { <Turnout poll={@poll}/> }
    </aside>
  </div>
}

view Totals(shown: Plan, budget: Money, percent: Percent, currency: Currency) {
  live spent = total_cost(shown.work)
  live booked = booked_cost(shown.work)
  live done = total_cost(shown.work.filter(job => job.is_done()))
  live full = full_set_aside(budget, percent)

  <dl class="stats">
    <div><dt>"Budget"</dt><dd>{price(budget, currency)}</dd></div>
    if shown.work.any(job => job.is_booked()) {
      <div><dt>"Done"</dt><dd>{price(@done, currency)}</dd></div>
      <div><dt>"Booked, not done"</dt><dd>{price(@booked - @done, currency)}</dd></div>
      <div><dt>"Planned"</dt><dd>{price(@spent - @booked, currency)}</dd></div>
    } else {
      <div><dt>"The plan costs"</dt><dd>{price(@spent, currency)}</dd></div>
    }
    if percent > 0 {
      <div><dt>"Contingency ({percent}%)"</dt><dd>{price(shown.set_aside, currency)}</dd></div>
    }
    <div><dt>"Money left"</dt><dd class="success">{price(shown.left, currency)}</dd></div>
  </dl>
  if shown.set_aside < @full {
    <p class="alert warning used">
      "Booked work has used {price(@full - shown.set_aside, currency)} of the {price(@full, currency)} contingency."
    </p>
  }
}
