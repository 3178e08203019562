// The plan that a family's answers add up to.
import server/backend { User }
import ../share/funding { Plan }
import ../share/job_list { JobList }
import ../share/money { Currency, Money }
import ./access
import ./preferences { Preferences }
import ./state { House, State }
import ./tally { Progress, Score }

pub data Relative { key id: Text, name: Text, progress: Progress, is_you: Bool }
pub data Dispute { score: Score, gap: Int }

// What the family thinks, before money comes into it.
pub data Poll {
  voters: List<Relative>,  // in the same order as each score's places
  yet_to_start: List<Relative>,
  ranking: List<Score>,  // This is empty until there's an answer to go on.
  disputes: List<Dispute>,
}

pub data Report { poll: Poll, jobs: JobList, budget: Money, currency: Currency, plan: Plan }

const disputes_shown = 3

export query show(user: User, db: State, house_id: Text) -> Report {
  viewer = access.viewer(db, user, house_id, :see)
  house = viewer.house(db)
  report_on(house, take_poll(db, viewer, house))
}

fn report_on(house: House, take poll: Poll) -> Report {
  // Whatever the family says, it's never shown a plan that it can't pay for or can't build.
  claim result.plan.work.sum(job => job.cost) <= house.budget
  claim every job in result.plan.work {
    house.jobs.has(job)
      and every need in job.needs { result.plan.work.any(other => other.id == need) }
  }

  plan = funding.fund(house.jobs, poll.ranking.map(score => score.project.id), house.budget)
  Report { poll, jobs: house.jobs, budget: house.budget, currency: house.currency, plan }
}

fn take_poll(db: State, viewer: access.Viewer, house: House) -> Poll {
  projects = house.projects()
  var voters = List<Relative>(), yet_to_start = List<Relative>(), tastes = List<Preferences>()
  for person in viewer.people(db) {
    if person.standing != :relative { continue }
    known = Preferences(viewer.answers_of(db, person.id))
    progress = tally.progress(known, projects)
    relative = Relative {
      id: person.id,
      name: person.name,
      progress,
      is_you: person.id == viewer.id,
    }

    if progress.settled == 0 {
      yet_to_start.push(relative)
    } else {
      voters.push(relative)
      tastes.push(known)
    }
  }

  is_waiting = voters.is_empty() and projects.size > 1
  ranking: List<Score> = if is_waiting { [] } else { tally.rank(tastes, projects) }
  Poll { voters, yet_to_start, ranking, disputes: widest_disputes(ranking) }
}

// Of two with the same gap, the one that's higher in the family's ranking comes first.
fn widest_disputes(ranking: [Score]) -> List<Dispute> {
  var disputes = ranking.map(score => Dispute { score, gap: score.gap() })
  disputes.retain(dispute => dispute.gap > 0)
  disputes.sort_by(dispute => -dispute.gap)
  disputes.truncate(disputes_shown)
  disputes
}
