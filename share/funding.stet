// Spends a budget on the booked work, and then on the family's projects, from the top down.
import ./job_list {
  Job, JobList, has_job, is_complete, is_enough_for, is_required, is_needed, with_prerequisites,
}
import ./money { Money }

// What happened when a project's turn came.
pub data Turn {
  key project: Int,
  // the project and what it needs, less what's booked or earlier turns had paid for
  unpaid: List<Job>,
  available: Int,  // the money that those had left
}

// The screen shows these two, and `fund` shares them with its claims, so they have their own.
pub fn Turn.price(self) -> Int {
  claim result == @unpaid.sum(job => job.charge())

  total_cost(@unpaid)
}

pub fn Turn.is_funded(self) -> Bool {
  claim result == (@unpaid.sum(job => job.charge()) <= @available)

  @price() <= @available
}

pub fn Turn.spent(self) -> Int {
  if @is_funded() { @price() } else { 0 }
}

pub data Plan {
  turns: List<Turn>,
  paid: Set<Int>,   // the ids of the jobs that are booked or funded
  work: List<Job>,  // those jobs, in an order that they can be built in
  left: Int,
}

pub fn total_cost(jobs: [Job]) -> Int { jobs.sum(job => job.charge()) }

pub fn booked_cost(jobs: [Job]) -> Int {
  // `fund` and the refusals share this with their claims, so it has its own.
  claim result == jobs.filter(job => job.booking is not none).sum(job => job.charge())

  total_cost(jobs.filter(job => job.is_booked()))
}

// `wishes` has the ids of projects, with the family's favorite first.
pub fn fund(jobs: JobList, wishes: [Int], budget: Money) -> Plan {
  require booked_cost(jobs) <= budget

  // Booked work is in the plan, whatever is wished for.
  claim every job in jobs {
    if job.is_booked() { result.work.has(job) }
  }

  // The plan never costs more than the budget, and the rest of that is left.
  claim result.work.sum(job => job.charge()) + result.left == budget and result.left >= 0

  // No job is in the plan without what it needs.
  claim every job in result.work {
    jobs.has(job) and every need in job.needs { has_job(result.work, need) }
  }

  // The work can be done in the order that it's listed.
  claim every at, job in result.work {
    every need in job.needs { has_job(result.work[..at], need) }
  }

  // Shared work is listed once, and is charged only once, as booked or to one project.
  claim every i, job in result.work {
    every k in 0..i { result.work[k].id != job.id }
  }

  claim booked_cost(jobs) + result.turns.sum(turn => turn.spent())
    == result.work.sum(job => job.charge())

  // Each project has its turn in order, with all that the booked work and those above it left.
  claim result.turns.size == wishes.size
  claim every at, turn in result.turns {
    turn.project == wishes[at]
      and turn.available
        == budget - booked_cost(jobs) - result.turns[..at].sum(above => above.spent())
  }

  // A turn is charged for its project and all that that needs, less what's booked or paid for.
  claim every at, turn in result.turns {
    turn.unpaid == still_to_pay(jobs, turn.project, result.turns[..at])
  }

  // The plan has just what's booked and what the funded turns paid for, and has a project just if
  // its turn is funded.
  claim every job in jobs { result.work.has(job) == is_paid_for(job, result.turns) }
  claim every turn in result.turns {
    if has_job(jobs, turn.project) { has_job(result.work, turn.project) == turn.is_funded() }
  }

  // Nothing is paid for unless it's booked, the family wished for it, or something in the plan
  // needs it.
  claim every job in result.work {
    job.is_booked() or wishes.has(job.id) or any other in result.work { other.needs.has(job.id) }
  }

  // A project is only left out if there's no way to add it to the plan within the budget.
  claim result.work == jobs.filter(job => result.paid.has(job.id))
  claim every wish in wishes {
    result.paid.has(wish) or cannot_be_added(jobs, result.paid, wish, budget)
  }

  var paid = Set.of(jobs.filter(job => job.is_booked()).map(job => job.id))
  var turns = List<Turn>(), left = budget - booked_cost(jobs)
  for at, project in wishes {
    invariant cost_of(jobs, paid) + left == budget and is_complete(jobs, paid)
    invariant turns.size == at
      and left == budget - booked_cost(jobs) - turns.sum(turn => turn.spent())
    invariant every i, turn in turns {
      turn.project == wishes[i]
        and turn.available == budget - booked_cost(jobs) - turns[..i].sum(above => above.spent())
    }

    invariant every job in jobs {
      if paid.has(job.id) {
        job.is_booked() or wishes.has(job.id) or is_needed(jobs, paid, job.id)
      }
    }

    invariant every job in jobs { paid.has(job.id) == is_paid_for(job, turns) }
    invariant every i, turn in turns { turn.unpaid == still_to_pay(jobs, turn.project, turns[..i]) }
    invariant every turn in turns {
      if turn.is_funded() {
        paid.has(turn.project)
      } else {
        cannot_be_added(jobs, paid, turn.project, budget)
      }
    }

    needed = with_prerequisites(jobs, project)
    unpaid = jobs.filter(job => needed.has(job.id) and not paid.has(job.id))
    proof finds_what_is_unpaid(jobs, project, turns, needed, paid)
    turn = Turn { project, unpaid, available: left }
    if turn.is_funded() {
      left -= turn.price()
      paid.add_all(needed)
    } else {
      proof more_jobs_cost_more(jobs, paid, needed)
    }

    turns.push(turn)
  }

  Plan { turns, paid, work: jobs.filter(job => paid.has(job.id)), left }
}

spec fn is_paid_for(job: Job, turns: [Turn]) -> Bool {
  job.is_booked() or any turn in turns { turn.is_funded() and has_job(turn.unpaid, job.id) }
}

spec fn still_to_pay(jobs: [Job], project: Int, earlier: [Turn]) -> [Job] {
  opaque

  jobs.filter(job => is_required(jobs, job.id, project) and not is_paid_for(job, earlier))
}

// Whether every set of jobs that has those in `paid`, and gets `project` built, is over the budget.
spec fn cannot_be_added(jobs: [Job], paid: Set<Int>, project: Int, budget: Int) -> Bool {
  every ids: Set<Int> {
    if is_enough_for(jobs, ids, project) and covers(jobs, ids, paid) { cost_of(jobs, ids) > budget }
  }
}

spec fn covers(jobs: [Job], more: Set<Int>, fewer: Set<Int>) -> Bool {
  every job in jobs { more.has(job.id) or not fewer.has(job.id) }
}

spec fn cost_of(jobs: [Job], ids: Set<Int>) -> Int {
  jobs.filter(job => ids.has(job.id)).sum(job => job.charge())
}

proof fn more_jobs_cost_more(jobs: [Job], paid: Set<Int>, needed: Set<Int>) {
  spec extra =
    jobs.filter(job => needed.has(job.id) and not paid.has(job.id)).sum(job => job.charge())
  claim every ids: Set<Int> {
    if covers(jobs, ids, paid) and covers(jobs, ids, needed) {
      cost_of(jobs, ids) >= cost_of(jobs, paid) + extra
    }
  }
}

proof fn finds_what_is_unpaid(
  jobs: [Job],
  project: Int,
  earlier: [Turn],
  needed: Set<Int>,
  paid: Set<Int>,
) {
  require every job in jobs { needed.has(job.id) == is_required(jobs, job.id, project) }
  require every job in jobs { paid.has(job.id) == is_paid_for(job, earlier) }
  claim jobs.filter(job => needed.has(job.id) and not paid.has(job.id))
    == still_to_pay(jobs, project, earlier)

  filter_same(
    jobs,
    job => needed.has(job.id) and not paid.has(job.id),
    job => is_required(jobs, job.id, project) and not is_paid_for(job, earlier),
  )
}

// A new job, and whatever is wished for further down, changes none of the first `count` turns.
pub proof fn keeps_the_first_turns(
  jobs: JobList,
  more: JobList,
  added: Job,
  wishes: List<Int>,
  new_wishes: List<Int>,
  budget: Money,
  count: Int,
) {
  require more == jobs + [added] and not added.is_booked() and booked_cost(jobs) <= budget
  require 0 <= count <= wishes.size and count <= new_wishes.size
  require every at in 0..count { new_wishes[at] == wishes[at] and has_job(jobs, wishes[at]) }
  require every job in jobs { with_prerequisites(jobs, job.id) returns _ }
  require fund(jobs, wishes, budget) returns _ and fund(more, new_wishes, budget) returns _

  spec before = fund(jobs, wishes, budget).turns
  spec after = fund(more, new_wishes, budget).turns
  claim after[..count] == before[..count]

  if count > 0 {
    keeps_the_first_turns(jobs, more, added, wishes, new_wishes, budget, count - 1)
    needs_the_same(jobs, more, added, wishes[count - 1], before[..count - 1])
  }
}

proof fn needs_the_same(jobs: JobList, more: JobList, added: Job, project: Int, earlier: [Turn]) {
  require more == jobs + [added] and has_job(jobs, project)
  require with_prerequisites(jobs, project) returns _
  claim still_to_pay(more, project, earlier) == still_to_pay(jobs, project, earlier)

  // What was enough to build the project still is, and it doesn't have the new job.
  spec needed = with_prerequisites(jobs, project)
  prove not needed.has(added.id)
  prove is_enough_for(more, needed, project)

  filter_same(
    jobs,
    job => is_required(more, job.id, project) and not is_paid_for(job, earlier),
    job => is_required(jobs, job.id, project) and not is_paid_for(job, earlier),
  )
}
