// Spends a budget on the family's projects, from the top down.
import ./job_list { Job, JobList, has_job, is_complete, with_prerequisites }
import ./money { Money }

// What happened when a project's turn came.
pub data Turn {
  key project: Int,
  unpaid: List<Job>,  // the project and what it needs, less whatever earlier turns had paid for
  available: Int,     // the money that those turns had left
}

pub fn Turn.price(self) -> Int { total_cost(@unpaid) }
pub fn Turn.is_funded(self) -> Bool { @price() <= @available }

pub fn Turn.spent(self) -> Int {
  if @is_funded() { @price() } else { 0 }
}

// `work` is every job that's funded, in an order that they can be built in.
pub data Plan { turns: List<Turn>, work: List<Job>, left: Int }

pub fn total_cost(jobs: [Job]) -> Int { jobs.sum(job => job.cost) }

// `wishes` has the ids of projects, with the family's favorite first.
pub fn fund(jobs: JobList, wishes: [Int], budget: Money) -> Plan {
  // The plan never costs more than the budget, and the rest of that is left.
  claim result.work.sum(job => job.cost) + result.left == budget and result.left >= 0

  // No job is in the plan without what it needs.
  claim every job in result.work {
    jobs.has(job) and every need in job.needs { has_job(result.work, need) }
  }

  // Shared work is listed once, and is charged to only one project.
  claim every i, job in result.work {
    every k in 0..i { result.work[k].id != job.id }
  }

  claim result.turns.sum(turn => turn.spent()) == result.work.sum(job => job.cost)

  // Each project has its turn in order, with all the money that those above it didn't spend.
  claim result.turns.size == wishes.size
  claim every at, turn in result.turns {
    turn.project == wishes[at]
      and turn.available == budget - result.turns[..at].sum(above => above.spent())
  }

  var paid = Set<Int>(), turns = List<Turn>(), left: Int = budget
  for project in wishes {
    needed = with_prerequisites(jobs, project)
    unpaid = jobs.filter(job => needed.has(job.id) and not paid.has(job.id))
    turn = Turn { project, unpaid, available: left }
    if turn.is_funded() {
      left -= turn.price()
      paid.add_all(needed)
    }

    turns.push(turn)
  }

  Plan { turns, work: jobs.filter(job => paid.has(job.id)), left }
}
