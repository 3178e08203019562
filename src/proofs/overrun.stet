// Proves that an overrun that the contingency covers doesn't change the plan. The booked work gains
// what the contingency loses, so every turn has the same money, and the same work to pay for.
import ../../share/contingency { Percent }
import ../../share/funding { Turn, cost_of_booked, fund, is_paid_for, over_quotes, still_to_pay }
import ../../share/job_list { Job, JobList, has_job, is_required }
import ../../share/money { Money }

// An overrun that the contingency covers changes neither which jobs are in the plan nor the money
// left. The jobs may have an overrun already, but not a saving, which the new one would use first.
pub proof fn a_covered_overrun_keeps_the_plan(
  jobs: JobList,
  billed: JobList,
  wishes: List<Int>,
  budget: Money,
  percent: Percent,
) {
  require fund(jobs, wishes, budget, percent) returns _
    and fund(billed, wishes, budget, percent) returns _

  spec before = fund(jobs, wishes, budget, percent)
  spec after = fund(billed, wishes, budget, percent)
  spec rise = billed.sum(job => job.charge()) - jobs.sum(job => job.charge())

  require has_other_bills(jobs, billed) and over_quotes(jobs) >= 0
  require 0 <= rise <= before.set_aside

  claim every job in jobs { has_job(after.work, job.id) == has_job(before.work, job.id) }
  claim after.left == before.left and after.set_aside == before.set_aside - rise

  // The booked work gains what the contingency loses, so the first turn has the same money.
  bills_add_up(jobs, billed)
  bills_change_no_turn(jobs, billed, wishes, budget, percent, wishes.size)
  prove after.turns == before.turns
  prove every at, job in jobs { after.work.has(billed[at]) == before.work.has(job) }
}

// Whether these are the same jobs, with the same ones booked, whatever their actual costs.
spec fn has_other_bills(jobs: [Job], billed: [Job]) -> Bool {
  billed.size == jobs.size and every at, job in jobs {
    billed[at] == Job { ..job, booking: billed[at].booking }
      and billed[at].is_booked() == job.is_booked()
  }
}

proof fn bills_add_up(jobs: [Job], billed: [Job]) {
  require has_other_bills(jobs, billed)

  spec rise = billed.sum(job => job.charge()) - jobs.sum(job => job.charge())
  claim cost_of_booked(billed) == cost_of_booked(jobs) + rise
  claim over_quotes(billed) == over_quotes(jobs) + rise

  if jobs.size > 0 { bills_add_up(jobs[..jobs.size - 1], billed[..jobs.size - 1]) }
}

proof fn bills_change_no_turn(
  jobs: JobList,
  billed: JobList,
  wishes: List<Int>,
  budget: Money,
  percent: Percent,
  count: Int,
) {
  require has_other_bills(jobs, billed) and 0 <= count <= wishes.size
  require fund(jobs, wishes, budget, percent) returns _
    and fund(billed, wishes, budget, percent) returns _

  spec before = fund(jobs, wishes, budget, percent)
  spec after = fund(billed, wishes, budget, percent)

  require after.set_aside + cost_of_booked(billed) == before.set_aside + cost_of_booked(jobs)

  claim after.turns[..count] == before.turns[..count]

  if count > 0 {
    bills_change_no_turn(jobs, billed, wishes, budget, percent, count - 1)
    bills_change_no_unpaid_work(jobs, billed, wishes[count - 1], before.turns[..count - 1])
  }
}

proof fn bills_change_no_unpaid_work(jobs: [Job], billed: [Job], project: Int, earlier: [Turn]) {
  require has_other_bills(jobs, billed)
  claim still_to_pay(billed, project, earlier) == still_to_pay(jobs, project, earlier)

  filters_pick_the_same_jobs(
    jobs,
    billed,
    job => is_required(jobs, job.id, project) and not is_paid_for(job, earlier),
    job => is_required(billed, job.id, project) and not is_paid_for(job, earlier),
  )
}

proof fn filters_pick_the_same_jobs(
  jobs: [Job],
  others: [Job],
  f: fn(Job) -> Bool,
  g: fn(Job) -> Bool,
) {
  require others.size == jobs.size
  require every at, job in jobs {
    g(others[at]) == f(job) and (not f(job) or others[at] == job)
  }

  claim others.filter(g) == jobs.filter(f)

  if jobs.size > 0 {
    filters_pick_the_same_jobs(jobs[..jobs.size - 1], others[..jobs.size - 1], f, g)
  }
}
