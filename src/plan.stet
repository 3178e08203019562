// The plan that a family's answers add up to.
import server/backend { User }
import ../share/contingency { Percent }
import ../share/funding { Plan, booked_cost }
import ../share/job_list { Job, JobList, has_job, unbooked, with_prerequisites }
import ../share/money { Currency, Money }
import ./access
import ./changes { Change, are_the_changes, changes_since, is_outdated }
import ./preferences { Preferences }
import ./state { House, State }
import ./tally { Progress, Score }

pub data Relative {
  key id: Text,
  name: Text,
  progress: Progress,  // among the unbooked projects
  is_you: Bool,
  changes: List<Change> = [],  // since they answered, if they're counted
}

pub data Dispute { score: Score, gap: Int }

// What the family thinks, before money comes into it.
pub data Poll {
  voters: List<Relative>,  // in the same order as each score's places
  yet_to_start: List<Relative>,
  ranking: List<Score>,  // the unbooked projects, once there's an answer to go on
  disputes: List<Dispute>,
}

pub data Report {
  poll: Poll,
  jobs: JobList,
  budget: Money,
  contingency: Percent,
  currency: Currency,
  plan: Plan,
}

const disputes_shown = 3

export query show(user: User, db: State, house_id: Text) -> Report {
  // Everyone in a house is sent the plan for its saved jobs, budget, contingency and answers.
  claim succeeds
    == (db.standing(house_id, user.id) is some(:builder | :relative)
      and db.saved_house(house_id) is not none)
  claim if succeeds and db.saved_house(house_id) is some(saved) {
    result.is_for(saved)
      and result.poll == take_poll(db, access.viewer(db, user, house_id, :see), saved)
  }

  // No answer counts for a project under a name or cost that its relative hasn't accepted, unless
  // this says so.
  claim if succeeds and db.saved_house(house_id) is some(saved) {
    every voter in result.poll.voters {
      every answer in db.saved_answers(house_id, voter.id) {
        every project in saved.projects() {
          if is_outdated(answer, project) {
            voter.changes.any(change => change.project == project.id)
          }
        }
      }
    }
  }

  viewer = access.viewer(db, user, house_id, :see)
  report_for(db, viewer, viewer.house(db))
}

pub fn report_for(db: State, viewer: access.Viewer, house: House) -> Report {
  report_on(house, take_poll(db, viewer, house))
}

fn report_on(house: House, take poll: Poll) -> Report {
  // Whatever the family says, it's never shown a plan that it can't pay for or can't build.
  claim result.plan.work.sum(job => job.charge()) <= house.budget
  claim every job in result.plan.work {
    house.jobs.has(job)
      and every need in job.needs { result.plan.work.any(other => other.id == need) }
  }

  // Whatever the family says, booked work is in the plan.
  claim every job in house.jobs {
    if job.is_booked() { result.plan.work.has(job) }
  }

  // The money left is right, and shared work is listed once and charged once.
  claim result.plan.left
    == house.budget - result.plan.set_aside - result.plan.work.sum(job => job.charge())
  claim booked_cost(house.jobs) + result.plan.turns.sum(turn => turn.spent())
    == result.plan.work.sum(job => job.charge())
  claim every i, job in result.plan.work {
    every k in 0..i { result.plan.work[k].id != job.id }
  }

  // The turns follow the family's ranking. The screen pairs the two lists by position.
  claim result.plan.turns.size == result.poll.ranking.size
  claim every at, turn in result.plan.turns { turn.project == result.poll.ranking[at].project.id }

  claim result.is_for(house) and result.poll == old poll

  plan = funding.fund(
    house.jobs,
    poll.ranking.map(score => score.project.id),
    house.budget,
    house.contingency,
  )
  Report {
    poll,
    jobs: house.jobs,
    budget: house.budget,
    contingency: house.contingency,
    currency: house.currency,
    plan,
  }
}

// Whether this has the house's own figures, and the plan that `fund` makes of them and the ranking.
// All that `fund` claims is then true of it.
spec fn Report.is_for(self, house: House) -> Bool {
  @jobs == house.jobs
    and @budget == house.budget
    and @contingency == house.contingency
    and @currency == house.currency
    and identical(
      @plan,
      funding.fund(
        house.jobs,
        @poll.ranking.map(score => score.project.id),
        house.budget,
        house.contingency,
      ),
    )
}

fn take_poll(db: State, viewer: access.Viewer, house: House) -> Poll {
  // Each relative who has answered is counted once, and nobody else is.
  claim result.voters.all_distinct(voter => voter.id)
  claim every id: Text {
    result.voters.any(voter => voter.id == id)
      == (db.standing(viewer.house_id(), id) == :relative
        and tally.has_answered(
          Preferences(db.saved_answers(viewer.house_id(), id)),
          house.projects(),
        ))
  }

  // The ranking is of the house's projects, by those relatives' saved answers, in their order.
  claim if result.voters.is_empty() and unbooked(house.projects()).size > 1 {
    result.ranking.is_empty()
  } else {
    any counted: List<Preferences> {
      result.ranking == tally.rank_unbooked(counted, house.projects())
        and counted.size == result.voters.size
        and every i, voter in result.voters {
          identical(counted[i], Preferences(db.saved_answers(viewer.house_id(), voter.id)))
        }
    }
  }

  claim every voter in result.voters {
    are_the_changes(voter.changes, db.saved_answers(viewer.house_id(), voter.id), house.projects())
  }

  claim result.disputes == widest_disputes(result.ranking)

  projects = house.projects()
  open = unbooked(projects)
  var voters = List<Relative>(), yet_to_start = List<Relative>(), tastes = List<Preferences>()
  people = viewer.people(db)
  for at, person in people {
    // Nobody is counted twice, and each is counted with their own answers and changes.
    invariant voters.all_distinct(voter => voter.id)
    invariant every voter in voters {
      any earlier in people[..at] { earlier.id == voter.id and earlier.standing == :relative }
    }

    invariant every known in tastes { tally.has_answered(known, projects) }
    invariant every earlier in people[..at] {
      if earlier.standing == :relative
          and tally.has_answered(
            Preferences(db.saved_answers(viewer.house_id(), earlier.id)),
            projects,
          ) {
        voters.any(voter => voter.id == earlier.id)
      }
    }

    invariant tastes.size == voters.size and every i, voter in voters {
      identical(tastes[i], Preferences(db.saved_answers(viewer.house_id(), voter.id)))
    }

    invariant every voter in voters {
      are_the_changes(voter.changes, db.saved_answers(viewer.house_id(), voter.id), projects)
    }

    if person.standing != :relative { continue }
    answers = viewer.answers_of(db, person.id)
    known = Preferences(answers)
    relative = Relative {
      id: person.id,
      name: person.name,
      progress: tally.progress(known, open),
      is_you: person.id == viewer.id,
    }

    if tally.progress(known, projects).settled == 0 {
      yet_to_start.push(relative)
    } else {
      voters.push(Relative { ..relative, changes: changes_since(answers, projects) })
      tastes.push(known)
    }
  }

  is_waiting = voters.is_empty() and open.size > 1
  ranking: List<Score> = if is_waiting { [] } else { tally.rank_unbooked(tastes, projects) }
  Poll { voters, yet_to_start, ranking, disputes: widest_disputes(ranking) }
}

// Of two with the same gap, the one that's higher in the family's ranking comes first.
fn widest_disputes(ranking: [Score]) -> List<Dispute> {
  claim result.size == min(3, ranking.count(score => score.gap() > 0))
  claim every dispute in result {
    ranking.has(dispute.score) and dispute.gap == dispute.score.gap() and dispute.gap > 0
  }

  claim if ranking.all_distinct(score => score.project.id) {
    result.all_distinct(dispute => dispute.score.project.id)
  }

  // The widest comes first, and none that's left out is wider than one that's shown.
  claim every at, dispute in result {
    every above in 0..at { result[above].gap >= dispute.gap }
  }

  claim every score in ranking {
    result.any(dispute => dispute.score == score)
      or every dispute in result { dispute.gap >= score.gap() }
  }

  var disputes = ranking.map(score => Dispute { score, gap: score.gap() })
  disputes.retain(dispute => dispute.gap > 0)
  disputes.sort_by(dispute => -dispute.gap)
  disputes.truncate(disputes_shown)
  disputes
}

// Adding a project never pushes a compared one out of the plan, whatever it costs or needs.
pub proof fn a_new_project_pushes_nothing_out(
  voters: List<Preferences>,
  jobs: JobList,
  more_jobs: JobList,
  projects: List<Job>,
  more_projects: List<Job>,
  added: Job,
  budget: Money,
  percent: Percent,
  place: Int,
) {
  require more_jobs == jobs + [added] and more_projects == projects + [added]
  require not added.is_booked()
  require more_projects.all_distinct(project => project.id)
  require every project in projects { jobs.has(project) }
  require tally.is_unasked(voters, more_projects, added.id)
  require every job in jobs { with_prerequisites(jobs, job.id) returns _ }
  require tally.rank(voters, projects) returns _ and tally.rank(voters, more_projects) returns _

  spec ranking = tally.rank(voters, projects)

  require 0 <= place < ranking.size and ranking[place].is_compared

  spec new_ranking = tally.rank(voters, more_projects)
  spec wishes = tally.wishes_in(ranking)
  spec new_wishes = tally.wishes_in(new_ranking)

  require funding.fund(jobs, wishes, budget, percent) returns _
  require funding.fund(more_jobs, new_wishes, budget, percent) returns _

  spec before = funding.fund(jobs, wishes, budget, percent)
  spec after = funding.fund(more_jobs, new_wishes, budget, percent)
  spec chosen = ranking[place].project
  claim has_job(after.work, chosen.id) == has_job(before.work, chosen.id)

  tally.keeps_its_place(voters, projects, more_projects, added, place)
  prove every at, score in ranking {
    ranking.map(it => it.project)[at] == score.project and projects.has(score.project)
  }

  prove jobs.has(chosen) and more_jobs.has(chosen)
  if chosen.is_booked() {
    prove before.work.has(chosen) and after.work.has(chosen)
  } else {
    spec turn = tally.wishes_in(ranking[..place]).size
    begin_with_the_same_wishes(ranking, new_ranking, place)
    wishes_for_listed_jobs(jobs, ranking)
    funding.keeps_the_first_turns(
      jobs,
      more_jobs,
      added,
      wishes,
      new_wishes,
      budget,
      percent,
      turn + 1,
    )
    prove has_job(jobs, wishes[turn]) and has_job(more_jobs, wishes[turn])
    prove after.turns[turn] == before.turns[turn]
  }
}

proof fn wishes_for_listed_jobs(jobs: [Job], ranking: [Score]) {
  require every score in ranking { jobs.has(score.project) }
  claim every wish in tally.wishes_in(ranking) { has_job(jobs, wish) }
}

proof fn begin_with_the_same_wishes(first: [Score], second: [Score], place: Int) {
  require 0 <= place < first.size and place < second.size and not first[place].project.is_booked()
  require every at in 0..=place { second[at].project == first[at].project }

  spec turn = tally.wishes_in(first[..place]).size
  claim turn < tally.wishes_in(first).size and turn < tally.wishes_in(second).size
  claim tally.wishes_in(first)[turn] == first[place].project.id
  claim every at in 0..=turn { tally.wishes_in(second)[at] == tally.wishes_in(first)[at] }

  have_the_same_wishes(first[..place], second[..place])
  splits_the_wishes(second, place)
}

proof fn have_the_same_wishes(first: [Score], second: [Score]) {
  require second.size == first.size
    and every at, score in first { second[at].project == score.project }
  claim tally.wishes_in(second) == tally.wishes_in(first)

  if first.size > 0 {
    have_the_same_wishes(first[..first.size - 1], second[..first.size - 1])
  }
}

proof fn splits_the_wishes(ranking: [Score], place: Int) {
  require 0 <= place < ranking.size and not ranking[place].project.is_booked()
  claim tally.wishes_in(ranking)
    == tally.wishes_in(ranking[..place])
      + [ranking[place].project.id]
      + tally.wishes_in(ranking[place + 1..])
}
