// The plan that a family's answers add up to.
import server/backend { User }
import ../share/contingency { Percent }
import ../share/funding { Plan }
import ../share/job_list { Job, JobList, unbooked }
import ../share/money { Currency, Money }
import ./access
import ./changes { Change, are_the_changes, changes_since, is_outdated }
import ./preferences { Preferences }
import ./state { House, State }
import ./tally { Progress, Score }

part proofs/plan

pub data Relative {
  key id: Text,
  name: Text,
  progress: Progress,  // among the unbooked projects
  is_you: Bool,
  changes: List<Change> = [],  // since they answered, if they're counted
}

pub data Dispute { score: Score, gap: Int }

// What the family thinks, before money comes into it.
pub data Poll {
  voters: List<Relative>,  // in the same order as each score's places
  yet_to_start: List<Relative>,
  ranking: List<Score>,  // the unbooked projects, once there's an answer to go on
  disputes: List<Dispute>,
}

pub data Report {
  poll: Poll,
  jobs: JobList,
  budget: Money,
  contingency: Percent,  // the percentage, whose amount is `plan.set_aside`
  currency: Currency,
  plan: Plan,
}

const disputes_shown = 3

export query show(user: User, db: State, house_id: Text) -> Report {
  // Everyone in a house is sent the plan for its saved jobs, budget, contingency and answers.
  claim succeeds
    == (db.standing(house_id, user.id) is some(:builder | :relative)
      and db.saved_house(house_id) is not none)
  claim if succeeds and db.saved_house(house_id) is some(saved) {
    result.is_for(saved)
      and result.poll == take_poll(db, access.viewer(db, user, house_id, :see), saved)
  }

  // No answer counts for a project under a name or cost that its relative hasn't accepted, unless
  // this says so.
  claim if succeeds and db.saved_house(house_id) is some(saved) {
    every voter in result.poll.voters {
      every answer in db.saved_answers(house_id, voter.id) {
        every project in saved.projects() {
          if is_outdated(answer, project) {
            voter.changes.any(change => change.project == project.id)
          }
        }
      }
    }
  }

  viewer = access.viewer(db, user, house_id, :see)
  report_for(db, viewer, viewer.house(db))
}

pub fn report_for(db: State, viewer: access.Viewer, house: House) -> Report {
  claim result.is_for(house) and result.poll == take_poll(db, viewer, house)

  poll = take_poll(db, viewer, house)
  wishes = poll.ranking.map(score => score.project.id)
  plan = funding.fund(house.jobs, wishes, house.budget, house.contingency)
  Report {
    poll,
    jobs: house.jobs,
    budget: house.budget,
    contingency: house.contingency,
    currency: house.currency,
    plan,
  }
}

fn take_poll(db: State, viewer: access.Viewer, house: House) -> Poll {
  // Each relative who has answered is counted once, and nobody else is.
  claim result.voters.all_distinct(voter => voter.id)
  claim every id: Text {
    result.voters.any(voter => voter.id == id)
      == (db.standing(viewer.house_id(), id) == :relative
        and tally.has_answered(
          Preferences(db.saved_answers(viewer.house_id(), id)),
          house.projects(),
        ))
  }

  // The ranking is of the house's projects, by those relatives' saved answers, in their order.
  claim if result.voters.is_empty() and unbooked(house.projects()).size > 1 {
    result.ranking.is_empty()
  } else {
    any counted: List<Preferences> {
      result.ranking == tally.rank_unbooked(counted, house.projects())
        and counted.size == result.voters.size
        and every i, voter in result.voters {
          identical(counted[i], Preferences(db.saved_answers(viewer.house_id(), voter.id)))
        }
    }
  }

  claim every voter in result.voters {
    are_the_changes(voter.changes, db.saved_answers(viewer.house_id(), voter.id), house.projects())
  }

  claim result.disputes == widest_disputes(result.ranking)

  projects = house.projects()
  open = unbooked(projects)
  var voters = List<Relative>(), yet_to_start = List<Relative>(), tastes = List<Preferences>()
  people = viewer.people(db)
  for at, person in people {
    invariant has_counted(db, viewer.house_id(), projects, people[..at], voters, tastes)

    if person.standing != :relative { continue }
    answers = viewer.answers_of(db, person.id)
    known = Preferences(answers)
    relative = Relative {
      id: person.id,
      name: person.name,
      progress: tally.progress(known, open),
      is_you: person.id == viewer.id,
    }

    if tally.progress(known, projects).settled == 0 {
      yet_to_start.push(relative)
    } else {
      voters.push(Relative { ..relative, changes: changes_since(answers, projects) })
      tastes.push(known)
    }
  }

  needs_a_first_answer = voters.is_empty() and open.size > 1
  ranking: List<Score> = if needs_a_first_answer {
    []
  } else {
    tally.rank_unbooked(tastes, projects)
  }

  Poll { voters, yet_to_start, ranking, disputes: widest_disputes(ranking) }
}

// Of two with the same gap, the one that's higher in the family's ranking comes first.
fn widest_disputes(ranking: [Score]) -> List<Dispute> {
  claim result.size == min(3, ranking.count(score => score.gap() > 0))
  claim every dispute in result {
    ranking.has(dispute.score) and dispute.gap == dispute.score.gap() and dispute.gap > 0
  }

  claim if ranking.all_distinct(score => score.project.id) {
    result.all_distinct(dispute => dispute.score.project.id)
  }

  // The widest comes first, and none that's left out is wider than one that's shown.
  claim every at, dispute in result {
    every above in 0..at { result[above].gap >= dispute.gap }
  }

  claim every score in ranking {
    result.any(dispute => dispute.score == score)
      or every dispute in result { dispute.gap >= score.gap() }
  }

  var disputes = ranking.map(score => Dispute { score, gap: score.gap() })
  disputes.retain(dispute => dispute.gap > 0)
  disputes.sort_by(dispute => -dispute.gap)
  disputes.truncate(disputes_shown)
  disputes
}

// ## What the claims mean

// Whether this has the house's own figures, and the plan that `fund` makes of them and the ranking.
// All that `fund` claims is then true of it. That includes a turn for each project in the ranking's
// order, by which the screen pairs the two lists.
spec fn Report.is_for(self, house: House) -> Bool {
  @jobs == house.jobs
    and @budget == house.budget
    and @contingency == house.contingency
    and @currency == house.currency
    and identical(
      @plan,
      funding.fund(
        house.jobs,
        @poll.ranking.map(score => score.project.id),
        house.budget,
        house.contingency,
      ),
    )
}
