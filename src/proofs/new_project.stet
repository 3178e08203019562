// Proves that a new project pushes nothing that the family chose out of the plan. There are three
// steps:
// 1. Each compared project keeps its place in the ranking.
// 2. So the same projects take the first turns.
// 3. And those turns have the same prices and the same money.
import ../../share/contingency { Percent }
import ../../share/funding { Turn, fund, is_paid_for, still_to_pay }
import ../../share/job_list {
  Job, JobList, has_job, is_enough_for, is_required, with_prerequisites,
}
import ../../share/money { Money }
import ../preferences { Preferences }
import ../tally {
  Score, count_above, count_below, goes_before, is_compared, is_ranked, rank, ranks_each_once,
  total_points, wishes_in,
}

// Adding a project never pushes a compared one out of the plan, whatever it costs or needs.
pub proof fn a_new_project_pushes_nothing_out(
  voters: List<Preferences>,
  jobs: JobList,
  more_jobs: JobList,
  projects: List<Job>,
  more_projects: List<Job>,
  added: Job,
  budget: Money,
  percent: Percent,
  place: Int,
) {
  require more_jobs == jobs + [added] and more_projects == projects + [added]
  require not added.is_booked()
  require more_projects.all_distinct(project => project.id)
  require every project in projects { jobs.has(project) }
  require is_unasked(voters, more_projects, added.id)
  require every job in jobs { with_prerequisites(jobs, job.id) returns _ }
  require rank(voters, projects) returns _ and rank(voters, more_projects) returns _

  spec ranking = rank(voters, projects)

  require 0 <= place < ranking.size and ranking[place].is_compared

  spec new_ranking = rank(voters, more_projects)
  spec wishes = wishes_in(ranking)
  spec new_wishes = wishes_in(new_ranking)

  require fund(jobs, wishes, budget, percent) returns _
  require fund(more_jobs, new_wishes, budget, percent) returns _

  spec before = fund(jobs, wishes, budget, percent)
  spec after = fund(more_jobs, new_wishes, budget, percent)
  spec chosen = ranking[place].project
  claim has_job(after.work, chosen.id) == has_job(before.work, chosen.id)

  compared_projects_keep_their_places(voters, projects, more_projects, added, place)
  prove every at, score in ranking {
    ranking.map(it => it.project)[at] == score.project and projects.has(score.project)
  }

  prove jobs.has(chosen) and more_jobs.has(chosen)
  if chosen.is_booked() {
    prove before.work.has(chosen) and after.work.has(chosen)
  } else {
    spec turn = wishes_in(ranking[..place]).size
    begin_with_the_same_wishes(ranking, new_ranking, place)
    wishes_for_listed_jobs(jobs, ranking)
    new_job_keeps_the_first_turns(
      jobs,
      more_jobs,
      added,
      wishes,
      new_wishes,
      budget,
      percent,
      turn + 1,
    )
    prove has_job(jobs, wishes[turn]) and has_job(more_jobs, wishes[turn])
    prove after.turns[turn] == before.turns[turn]
  }
}

// Whether no voter has put the project `id` above or below any of these.
spec fn is_unasked(voters: [Preferences], projects: [Job], id: Int) -> Bool {
  every known in voters {
    every other in projects {
      not known.prefers(id, other.id) and not known.prefers(other.id, id)
    }
  }
}

// ## 1. Compared projects keep their places

// A new project leaves each compared project in the place that it had.
pub proof fn compared_projects_keep_their_places(
  voters: List<Preferences>,
  projects: List<Job>,
  more: List<Job>,
  added: Job,
  place: Int,
) {
  require more == projects + [added] and more.all_distinct(project => project.id)
  require is_unasked(voters, more, added.id)
  require rank(voters, projects) returns _ and rank(voters, more) returns _

  spec before = rank(voters, projects)
  spec after = rank(voters, more)

  require 0 <= place < before.size and before[place].is_compared

  claim every at in 0..=place { after[at].project == before[at].project }

  if place > 0 {
    prove goes_before(before[place - 1], before[place])
    compared_projects_keep_their_places(voters, projects, more, added, place - 1)
  }

  prove projects.all_distinct(project => project.id)
  ranks_each_once(voters, projects)
  ranks_each_once(voters, more)
  prove before.map(score => score.project)[place] == before[place].project
  prove projects.has(before[place].project) and more.has(before[place].project)
  gains_a_point_from_each(voters, projects, more, added, before[place].project)
  prove any now in after { has_gained(before[place], now, voters.size) }

  if after[place].is_compared {
    prove after.map(score => score.project)[place] == after[place].project
    prove more.has(after[place].project)
    prove not is_compared(voters, more, added.id)
    prove projects.has(after[place].project)
    gains_a_point_from_each(voters, projects, more, added, after[place].project)
    prove any was in before { was.project == after[place].project }
    prove any was in before { has_gained(was, after[place], voters.size) }
  }

  next_place_keeps_its_project(before, after, voters.size, place)
}

proof fn gains_a_point_from_each(
  voters: [Preferences],
  projects: List<Job>,
  more: List<Job>,
  added: Job,
  project: Job,
) {
  require more == projects + [added] and is_unasked(voters, more, added.id) and more.has(project)
  claim total_points(voters, more, project.id)
    == total_points(voters, projects, project.id) + voters.size
  claim is_compared(voters, more, project.id) == is_compared(voters, projects, project.id)

  prove every known in voters {
    count_above(known, more, project.id) == count_above(known, projects, project.id)
      and count_below(known, more, project.id) == count_below(known, projects, project.id)
  }
}

spec fn has_gained(was: Score, now: Score, gain: Int) -> Bool {
  now.project == was.project
    and now.is_compared == was.is_compared
    and now.points == was.points + gain
}

proof fn next_place_keeps_its_project(before: [Score], after: [Score], gain: Int, place: Int) {
  require is_ranked(before) and is_ranked(after)
  require 0 <= place < before.size < after.size and before[place].is_compared
  require every at in 0..place { after[at].project == before[at].project }
  require any now in after { has_gained(before[place], now, gain) }
  require not after[place].is_compared or any was in before { has_gained(was, after[place], gain) }
  claim after[place].project == before[place].project
}

// ## 2. The same projects take the first turns

proof fn wishes_for_listed_jobs(jobs: [Job], ranking: [Score]) {
  require every score in ranking { jobs.has(score.project) }
  claim every wish in wishes_in(ranking) { has_job(jobs, wish) }
}

proof fn begin_with_the_same_wishes(first: [Score], second: [Score], place: Int) {
  require 0 <= place < first.size and place < second.size and not first[place].project.is_booked()
  require every at in 0..=place { second[at].project == first[at].project }

  spec turn = wishes_in(first[..place]).size
  claim turn < wishes_in(first).size and turn < wishes_in(second).size
  claim wishes_in(first)[turn] == first[place].project.id
  claim every at in 0..=turn { wishes_in(second)[at] == wishes_in(first)[at] }

  same_projects_give_the_same_wishes(first[..place], second[..place])
  splits_the_wishes(second, place)
}

proof fn same_projects_give_the_same_wishes(first: [Score], second: [Score]) {
  require second.size == first.size
    and every at, score in first { second[at].project == score.project }
  claim wishes_in(second) == wishes_in(first)

  if first.size > 0 {
    same_projects_give_the_same_wishes(first[..first.size - 1], second[..first.size - 1])
  }
}

proof fn splits_the_wishes(ranking: [Score], place: Int) {
  require 0 <= place < ranking.size and not ranking[place].project.is_booked()
  claim wishes_in(ranking)
    == wishes_in(ranking[..place]) + [ranking[place].project.id] + wishes_in(ranking[place + 1..])
}

// ## 3. Those turns go as they did

// A new job, and whatever is wished for further down, changes none of the first `count` turns.
pub proof fn new_job_keeps_the_first_turns(
  jobs: JobList,
  more: JobList,
  added: Job,
  wishes: List<Int>,
  new_wishes: List<Int>,
  budget: Money,
  percent: Percent,
  count: Int,
) {
  require more == jobs + [added] and not added.is_booked()
  require 0 <= count <= wishes.size and count <= new_wishes.size
  require every at in 0..count { new_wishes[at] == wishes[at] and has_job(jobs, wishes[at]) }
  require every job in jobs { with_prerequisites(jobs, job.id) returns _ }
  require fund(jobs, wishes, budget, percent) returns _
    and fund(more, new_wishes, budget, percent) returns _

  spec before = fund(jobs, wishes, budget, percent).turns
  spec after = fund(more, new_wishes, budget, percent).turns
  claim after[..count] == before[..count]

  if count > 0 {
    new_job_keeps_the_first_turns(jobs, more, added, wishes, new_wishes, budget, percent, count - 1)
    new_job_changes_no_unpaid_work(jobs, more, added, wishes[count - 1], before[..count - 1])
  }
}

proof fn new_job_changes_no_unpaid_work(
  jobs: JobList,
  more: JobList,
  added: Job,
  project: Int,
  earlier: [Turn],
) {
  require more == jobs + [added] and has_job(jobs, project)
  require with_prerequisites(jobs, project) returns _
  claim still_to_pay(more, project, earlier) == still_to_pay(jobs, project, earlier)

  // What was enough to build the project still is, and it doesn't have the new job.
  spec needed = with_prerequisites(jobs, project)
  prove not needed.has(added.id)
  prove is_enough_for(more, needed, project)

  filter_same(
    jobs,
    job => is_required(more, job.id, project) and not is_paid_for(job, earlier),
    job => is_required(jobs, job.id, project) and not is_paid_for(job, earlier),
  )
}
