// Proves that booking jobs that are in the plan doesn't change the plan. There are three steps:
// 1. The projects are ranked in the same order, whatever is booked.
// 2. So the same projects take their turns, less those that are now booked.
// 3. And for those turns, `fund` pays for the same jobs.
import ../../share/contingency { Percent }
import ../../share/funding {
  builds, cost_of, cost_of_booked, fund, is_booked, is_crowded_out, is_the_plan,
}
import ../../share/job_list { Job, JobList, has_job, is_complete }
import ../../share/money { Money }
import ../bookings { books_more }
import ../preferences { Preferences }
import ../tally { Score, is_compared, is_ranked, rank, ranks_each_once, total_points, wishes_in }

// Booking jobs that are in the plan changes neither which jobs are in it, nor what's set aside, nor
// the money left, whatever has been answered, and even if nothing has.
pub proof fn booking_changes_no_plan(
  voters: List<Preferences>,
  jobs: JobList,
  booked_jobs: JobList,
  projects: List<Job>,
  booked_projects: List<Job>,
  budget: Money,
  percent: Percent,
) {
  require books_more(jobs, booked_jobs) and books_more(projects, booked_projects)
  require projects.all_distinct(project => project.id)
  require every project in projects { jobs.has(project) }
  require every project in booked_projects { booked_jobs.has(project) }
  require rank(voters, projects) returns _ and rank(voters, booked_projects) returns _

  spec ranking = rank(voters, projects)
  spec new_ranking = rank(voters, booked_projects)
  spec wishes = wishes_for(voters, projects, ranking)
  spec new_wishes = wishes_for(voters, booked_projects, new_ranking)

  require fund(jobs, wishes, budget, percent) returns _
  require fund(booked_jobs, new_wishes, budget, percent) returns _

  spec before = fund(jobs, wishes, budget, percent)
  spec after = fund(booked_jobs, new_wishes, budget, percent)

  require every job in booked_jobs { not job.is_booked() or before.paid.has(job.id) }

  claim every job in jobs { has_job(after.work, job.id) == has_job(before.work, job.id) }
  claim after.left == before.left and after.set_aside == before.set_aside

  projects_agree_on_what_is_booked(jobs, booked_jobs, projects, booked_projects)
  leaves_no_more_unbooked(projects, booked_projects)
  if needs_a_first_answer(voters, projects) {
    prove every job in jobs { not before.paid.has(job.id) or job.is_booked() }
    prove every at, project in projects { booked_projects[at].is_booked() == project.is_booked() }
    prove needs_a_first_answer(voters, booked_projects)
  } else {
    booking_reorders_nothing(voters, projects, booked_projects)
    prove every at, score in ranking {
      ranking.map(it => it.project)[at] == score.project and projects.has(score.project)
    }

    prove every at, score in new_ranking {
      new_ranking.map(it => it.project)[at] == score.project and booked_projects.has(score.project)
    }

    prove every at, score in ranking {
      new_ranking.map(it => it.project.id)[at] == ranking.map(it => it.project.id)[at]
        and new_ranking[at].project.id == score.project.id
    }

    drops_the_booked_wishes(booked_jobs, ranking, new_ranking)
  }

  prove new_wishes == without_booked(booked_jobs, wishes)
  booking_keeps_the_funding(jobs, booked_jobs, wishes, new_wishes, budget, percent)
}

// ## 1. The ranking keeps its order

// Whatever is booked, the projects are ranked in the same order.
pub proof fn booking_reorders_nothing(
  voters: List<Preferences>,
  projects: List<Job>,
  booked: List<Job>,
) {
  require projects.all_distinct(project => project.id) and booked.size == projects.size
  require every at, project in projects {
    booked[at] == Job { ..project, booking: booked[at].booking }
  }

  require rank(voters, projects) returns _ and rank(voters, booked) returns _

  spec before = rank(voters, projects)
  spec after = rank(voters, booked)
  claim after.map(score => score.project.id) == before.map(score => score.project.id)

  prove booked.all_distinct(project => project.id)
  ranks_each_once(voters, projects)
  each_score_has_its_like(voters, projects, booked)
  each_score_has_its_like(voters, booked, projects)
  alike_scores_rank_in_one_order(before, after, before.size)
}

spec fn are_alike(first: Score, second: Score) -> Bool {
  first.project.id == second.project.id
    and first.project.cost == second.project.cost
    and first.is_compared == second.is_compared
    and first.points == second.points
}

proof fn each_score_has_its_like(
  voters: List<Preferences>,
  projects: List<Job>,
  others: List<Job>,
) {
  require others.size == projects.size
  require every at, project in projects {
    others[at].id == project.id and others[at].cost == project.cost
  }

  require rank(voters, projects) returns _ and rank(voters, others) returns _

  spec first = rank(voters, projects)
  spec second = rank(voters, others)
  claim every score in first {
    any other in second { are_alike(score, other) }
  }

  prove every at, score in first {
    any other in second { are_alike(score, other) }
  } by {
    prove first.map(it => it.project)[at] == score.project and projects.has(score.project)
    prove any job in others {
      job.id == score.project.id and job.cost == score.project.cost
    }

    prove any other in second {
      other.project.id == score.project.id and other.project.cost == score.project.cost
    }

    points_depend_only_on_ids(voters, projects, others, score.project.id)
  }
}

proof fn points_depend_only_on_ids(voters: [Preferences], projects: [Job], others: [Job], id: Int) {
  require others.size == projects.size
    and every at, project in projects { others[at].id == project.id }
  claim total_points(voters, others, id) == total_points(voters, projects, id)
  claim is_compared(voters, others, id) == is_compared(voters, projects, id)
}

proof fn alike_scores_rank_in_one_order(before: [Score], after: [Score], count: Int) {
  require is_ranked(before)
    and is_ranked(after)
    and 0 <= count <= before.size
    and after.size == before.size
  require every was in before {
    any now in after { are_alike(was, now) }
  }

  require every now in after {
    any was in before { are_alike(now, was) }
  }

  claim every at in 0..count { after[at].project.id == before[at].project.id }

  if count > 0 { alike_scores_rank_in_one_order(before, after, count - 1) }
}

// ## 2. The same projects take their turns

// The ids of the projects that get a turn, as `take_poll` has them.
spec fn wishes_for(voters: [Preferences], projects: [Job], ranking: [Score]) -> [Int] {
  if needs_a_first_answer(voters, projects) { [] } else { wishes_in(ranking) }
}

spec fn needs_a_first_answer(voters: [Preferences], projects: [Job]) -> Bool {
  voters.is_empty() and projects.filter(project => project.booking is none).size > 1
}

proof fn projects_agree_on_what_is_booked(
  jobs: JobList,
  booked_jobs: JobList,
  projects: [Job],
  booked_projects: [Job],
) {
  require books_more(jobs, booked_jobs)
  require every project in projects { jobs.has(project) }
  require every project in booked_projects { booked_jobs.has(project) }
  claim every project in projects {
    not project.is_booked() or is_booked(booked_jobs, project.id)
  }

  claim every project in booked_projects {
    project.is_booked() == is_booked(booked_jobs, project.id)
  }
}

proof fn leaves_no_more_unbooked(projects: [Job], booked: [Job]) {
  require booked.size == projects.size
  require every at, project in projects { booked[at].is_booked() or not project.is_booked() }

  spec before = projects.filter(project => project.booking is none).size
  spec after = booked.filter(project => project.booking is none).size
  claim after <= before
  claim after == before
    or any at, project in projects { booked[at].is_booked() != project.is_booked() }

  if projects.size > 0 {
    leaves_no_more_unbooked(projects[..projects.size - 1], booked[..projects.size - 1])
  }
}

proof fn drops_the_booked_wishes(jobs: [Job], before: [Score], after: [Score]) {
  require after.size == before.size
  require every at, score in before {
    after[at].project.id == score.project.id
      and after[at].project.is_booked() == is_booked(jobs, score.project.id)
      and (after[at].project.is_booked() or not score.project.is_booked())
  }

  claim wishes_in(after) == without_booked(jobs, wishes_in(before))

  if before.size > 0 {
    drops_the_booked_wishes(jobs, before[..before.size - 1], after[..before.size - 1])
  }
}

// ## 3. The same jobs are paid for

// Booking jobs that are in the plan, which takes them out of the wishes, changes neither which jobs
// are in it, nor what's set aside, nor the money left.
pub proof fn booking_keeps_the_funding(
  jobs: JobList,
  booked: JobList,
  wishes: List<Int>,
  new_wishes: List<Int>,
  budget: Money,
  percent: Percent,
) {
  require fund(jobs, wishes, budget, percent) returns _
    and fund(booked, new_wishes, budget, percent) returns _

  spec before = fund(jobs, wishes, budget, percent)
  spec after = fund(booked, new_wishes, budget, percent)

  require books_more(jobs, booked) and new_wishes == without_booked(booked, wishes)
  require every job in booked { not job.is_booked() or before.paid.has(job.id) }

  claim every job in jobs { after.paid.has(job.id) == before.paid.has(job.id) }
  claim after.left == before.left and after.set_aside == before.set_aside

  // If the booked work had reached the contingency, there was nothing more to pay for. Otherwise
  // all that's now booked fitted outside it. Either way, the same is set aside.
  booked_work_stays_within_the_plan(jobs, booked, before.paid)

  both_pay_for_the_same_jobs(
    jobs,
    booked,
    wishes,
    new_wishes,
    budget - before.set_aside,
    before.paid,
    after.paid,
  )
}

spec fn without_booked(jobs: [Job], wishes: [Int]) -> [Int] {
  wishes.filter(wish => not is_booked(jobs, wish))
}

proof fn booked_work_stays_within_the_plan(jobs: [Job], booked: [Job], paid: Set<Int>) {
  require books_more(jobs, booked)
  require every job in booked { not job.is_booked() or paid.has(job.id) }

  spec before = cost_of_booked(jobs)
  spec after = cost_of_booked(booked)
  claim before <= after <= cost_of(jobs, paid)

  if jobs.size > 0 {
    booked_work_stays_within_the_plan(jobs[..jobs.size - 1], booked[..jobs.size - 1], paid)
  }
}

proof fn both_pay_for_the_same_jobs(
  jobs: [Job],
  booked: [Job],
  wishes: [Int],
  new_wishes: [Int],
  spendable: Int,
  before: Set<Int>,
  after: Set<Int>,
) {
  require books_more(jobs, booked) and new_wishes == without_booked(booked, wishes)
  require every job in booked { not job.is_booked() or before.has(job.id) }
  require is_the_plan(jobs, wishes, spendable, before)
    and is_the_plan(booked, new_wishes, spendable, after)
  claim every job in jobs { after.has(job.id) == before.has(job.id) }
  claim cost_of(booked, after) == cost_of(jobs, before)

  both_grant_the_same_wishes(
    jobs, booked, wishes, new_wishes, spendable, before, after, wishes.size,
  )
  booking_keeps_costs_and_needs(jobs, booked, after)

  // Each plan has all that the other has to, and neither has anything spare.
  prove builds(jobs, after, wishes, before)
  prove builds(booked, before, new_wishes, after)
}

// The first wish that one plan granted and the other didn't would have fitted in the other too.
proof fn both_grant_the_same_wishes(
  jobs: [Job],
  booked: [Job],
  wishes: [Int],
  new_wishes: [Int],
  spendable: Int,
  before: Set<Int>,
  after: Set<Int>,
  count: Int,
) {
  require books_more(jobs, booked) and new_wishes == without_booked(booked, wishes)
  require every job in booked { not job.is_booked() or before.has(job.id) }
  require is_the_plan(jobs, wishes, spendable, before)
    and is_the_plan(booked, new_wishes, spendable, after)
  require 0 <= count <= wishes.size
  claim every at in 0..count { after.has(wishes[at]) == before.has(wishes[at]) }

  if count > 0 {
    both_grant_the_same_wishes(
      jobs,
      booked,
      wishes,
      new_wishes,
      spendable,
      before,
      after,
      count - 1,
    )
    booking_keeps_costs_and_needs(jobs, booked, before)
    booking_keeps_costs_and_needs(jobs, booked, after)
    spec wish = wishes[count - 1]
    spec above = wishes[..count - 1]

    // The new plan has all that the old one had above this wish, so it has no more room for it.
    prove builds(jobs, after, above, before)
    if not is_booked(booked, wish) {
      spec new_above = without_booked(booked, above)
      unbooked_wish_keeps_its_turn(booked, wishes, count - 1)

      // The wish has a turn in the new plan too, and is only left out if it has no room.
      prove after.has(wish) or is_crowded_out(booked, new_above, wish, spendable, after)

      // And it has no less room than it had, since the old plan already had all that's now booked.
      prove builds(booked, before, new_above, after)
    }
  }
}

proof fn unbooked_wish_keeps_its_turn(jobs: [Job], wishes: [Int], at: Int) {
  require 0 <= at < wishes.size and not is_booked(jobs, wishes[at])

  spec above = without_booked(jobs, wishes[..at])
  claim above.size < without_booked(jobs, wishes).size
  claim without_booked(jobs, wishes)[..above.size] == above
  claim without_booked(jobs, wishes)[above.size] == wishes[at]
}

proof fn booking_keeps_costs_and_needs(jobs: [Job], booked: [Job], ids: Set<Int>) {
  require books_more(jobs, booked)
  claim cost_of(booked, ids) == cost_of(jobs, ids)
  claim is_complete(booked, ids) == is_complete(jobs, ids)
}
