// Spends a budget on the booked work, sets aside the contingency, and spends the rest on the
// family's projects, from the top down.
import ./contingency { Percent, full_set_aside }
import ./job_list {
  Job, JobList, has_job, is_complete, is_enough_for, is_required, is_needed, with_prerequisites,
}
import ./money { Money }

part proofs/funding

// What happened when a project's turn came.
pub data Turn {
  key project: Int,
  // the project and what it needs, less what's booked or earlier turns had paid for
  unpaid: List<Job>,
  available: Int,  // the money that those had left
}

// The screen shows these two, and `fund` shares them with its claims, so they have their own.
pub fn Turn.price(self) -> Int {
  claim result == @unpaid.sum(job => job.charge())

  total_cost(@unpaid)
}

pub fn Turn.is_funded(self) -> Bool {
  claim result == (@unpaid.sum(job => job.charge()) <= @available)

  @price() <= @available
}

pub fn Turn.spent(self) -> Int {
  if @is_funded() { @price() } else { 0 }
}

pub data Plan {
  turns: List<Turn>,
  paid: Set<Int>,   // the ids of the jobs that are booked or funded
  work: List<Job>,  // those jobs, in an order that they can be built in
  set_aside: Int,   // the contingency's amount, less any that the booked work has used
  left: Int,
}

pub fn total_cost(jobs: [Job]) -> Int { jobs.sum(job => job.charge()) }

pub fn booked_cost(jobs: [Job]) -> Int {
  // `fund` and the refusals share this with their claims, so it has its own.
  claim result == cost_of_booked(jobs)

  total_cost(jobs.filter(job => job.is_booked()))
}

// All the actual costs less their quotes, or 0 if they come to less.
fn overrun_of(jobs: [Job]) -> Int { max(0, jobs.sum(job => job.charge() - job.cost)) }

fn booked_ids(jobs: JobList) -> Set<Int> {
  claim every job in jobs { result.has(job.id) == job.is_booked() }
  claim every id in result { is_booked(jobs, id) }
  claim is_complete(jobs, result)
  claim cost_of(jobs, result) == cost_of_booked(jobs)

  var ids = Set<Int>()
  for at, job in jobs {
    invariant every id: Int {
      ids.has(id) == any other in jobs[..at] { other.id == id and other.is_booked() }
    }

    if job.is_booked() { ids.add(job.id) }
  }

  proof filter_same(jobs, job => ids.has(job.id), job => job.booking is not none)
  ids
}

// `wishes` has the ids of projects, with the family's favorite first. The budget has to cover the
// booked work.
pub fn fund(jobs: JobList, wishes: [Int], budget: Money, percent: Percent) -> Plan {
  // Booked work is in the plan, whatever is wished for.
  claim every job in jobs {
    if job.is_booked() { result.work.has(job) }
  }

  // The plan never costs more than the budget, and the rest of that is set aside or left.
  claim result.work.sum(job => job.charge()) + result.set_aside + result.left == budget
  claim result.set_aside >= 0 and result.left >= 0

  // The contingency is set aside, less any overrun, or as much of that as the booked work leaves.
  spec overrun = max(0, over_quotes(jobs))
  claim result.set_aside
    == min(max(0, full_set_aside(budget, percent) - overrun), budget - cost_of_booked(jobs))
  claim if percent == 0 { result.set_aside == 0 }

  // The family's wishes never eat into the contingency, and no money is called left while it's
  // short by more than the overrun.
  claim if 100 * (result.set_aside + overrun) < budget * percent {
    result.work.sum(job => job.charge()) == cost_of_booked(jobs) and result.left == 0
  }

  // No job is in the plan without what it needs.
  claim every job in result.work {
    jobs.has(job) and every need in job.needs { has_job(result.work, need) }
  }

  // The work can be done in the order that it's listed.
  claim every at, job in result.work {
    every need in job.needs { has_job(result.work[..at], need) }
  }

  // Shared work is listed once, and is charged only once, as booked or to one project.
  claim every i, job in result.work {
    every k in 0..i { result.work[k].id != job.id }
  }

  claim cost_of_booked(jobs) + result.turns.sum(turn => turn.spent())
    == result.work.sum(job => job.charge())

  // Each project has its turn in order, with all that the booked work, the contingency and those
  // above it left.
  claim result.turns.size == wishes.size
  claim every at, turn in result.turns {
    turn.project == wishes[at]
      and turn.available
        == budget
          - result.set_aside
          - cost_of_booked(jobs)
          - result.turns[..at].sum(above => above.spent())
  }

  // A turn is charged for its project and all that that needs, less what's booked or paid for.
  claim every at, turn in result.turns {
    turn.unpaid == still_to_pay(jobs, turn.project, result.turns[..at])
  }

  // The plan has just what's booked and what the funded turns paid for, and has a project just if
  // its turn is funded.
  claim every job in jobs { result.work.has(job) == is_paid_for(job, result.turns) }
  claim every turn in result.turns {
    if has_job(jobs, turn.project) { has_job(result.work, turn.project) == turn.is_funded() }
  }

  // Nothing is paid for unless it's booked, the family wished for it, or something in the plan
  // needs it.
  claim every job in result.work {
    job.is_booked() or wishes.has(job.id) or any other in result.work { other.needs.has(job.id) }
  }

  // A project is only left out if there's no way to add it to the plan outside the contingency.
  claim identical(result.work, jobs.filter(job => result.paid.has(job.id)))
  claim every wish in wishes {
    result.paid.has(wish) or cannot_be_added(jobs, result.paid, wish, budget - result.set_aside)
  }

  // The argument about booking compares two plans by this.
  claim is_the_plan(jobs, wishes, budget - result.set_aside, result.paid)

  booked = booked_cost(jobs)
  if booked > budget { panic("no house is saved with more booked than its budget") }
  set_aside = min(max(0, full_set_aside(budget, percent) - overrun_of(jobs)), budget - booked)
  spendable = budget - set_aside
  var paid = booked_ids(jobs), turns = List<Turn>(), left = spendable - booked
  proof starts_with_the_booked(jobs, wishes, spendable, paid, turns, left)
  for at, project in wishes {
    invariant turns.size == at and is_fair_so_far(jobs, wishes, spendable, paid, turns, left)

    needed = with_prerequisites(jobs, project)
    unpaid = jobs.filter(job => needed.has(job.id) and not paid.has(job.id))
    turn = Turn { project, unpaid, available: left }
    spec paid_before = paid
    if turn.is_funded() {
      left -= turn.price()
      paid.add_all(needed)
    }

    proof takes_a_turn(jobs, wishes, spendable, paid_before, turns, needed, turn, paid, left)
    turns.push(turn)
  }

  work = jobs.filter(job => paid.has(job.id))
  proof pays_only_with_reason(jobs, wishes, paid, work)
  Plan { turns, paid, work, set_aside, left }
}

// ## What the claims mean

// What the booked work costs. `booked_cost` is the code's own way of adding that up.
pub spec fn cost_of_booked(jobs: [Job]) -> Int {
  jobs.filter(job => job.booking is not none).sum(job => job.charge())
}

// All the actual costs less their quotes. Unlike the overrun, this is negative if they come to
// less.
pub spec fn over_quotes(jobs: [Job]) -> Int { jobs.sum(job => job.charge() - job.cost) }

pub spec fn is_booked(jobs: [Job], id: Int) -> Bool {
  opaque

  any job in jobs { job.id == id and job.is_booked() }
}

pub spec fn is_paid_for(job: Job, turns: [Turn]) -> Bool {
  job.is_booked() or any turn in turns { turn.is_funded() and has_job(turn.unpaid, job.id) }
}

pub spec fn still_to_pay(jobs: [Job], project: Int, earlier: [Turn]) -> [Job] {
  opaque

  jobs.filter(job => is_required(jobs, job.id, project) and not is_paid_for(job, earlier))
}

// Whether every set of jobs that has those in `paid`, and gets `project` built, costs more than
// `spendable`, which is the budget less what's set aside.
spec fn cannot_be_added(jobs: [Job], paid: Set<Int>, project: Int, spendable: Int) -> Bool {
  every ids: Set<Int> {
    if is_enough_for(jobs, ids, project) and covers(jobs, ids, paid) {
      cost_of(jobs, ids) > spendable
    }
  }
}

spec fn covers(jobs: [Job], more: Set<Int>, fewer: Set<Int>) -> Bool {
  every job in jobs { more.has(job.id) or not fewer.has(job.id) }
}

pub spec fn cost_of(jobs: [Job], ids: Set<Int>) -> Int {
  jobs.filter(job => ids.has(job.id)).sum(job => job.charge())
}

// Whether the jobs in `paid` are the booked ones and what the wishes in it need, fit in
// `spendable`, and leave out only the wishes that won't fit beside those above them.
pub spec fn is_the_plan(jobs: [Job], wishes: [Int], spendable: Int, paid: Set<Int>) -> Bool {
  opaque

  builds(jobs, paid, wishes, paid)
    and cost_of(jobs, paid) <= spendable
    and has_nothing_spare(jobs, wishes, paid)
    and every at, wish in wishes {
      paid.has(wish) or is_crowded_out(jobs, wishes[..at], wish, spendable, paid)
    }
}

// Whether `ids` is enough to build the booked work, and each of the wishes that's in `paid`.
pub spec fn builds(jobs: [Job], ids: Set<Int>, wishes: [Int], paid: Set<Int>) -> Bool {
  is_complete(jobs, ids)
    and (every job in jobs { not job.is_booked() or ids.has(job.id) })
    and every wish in wishes { not paid.has(wish) or ids.has(wish) }
}

spec fn has_nothing_spare(jobs: [Job], wishes: [Int], paid: Set<Int>) -> Bool {
  every ids: Set<Int> {
    if builds(jobs, ids, wishes, paid) { covers(jobs, ids, paid) }
  }
}

pub spec fn is_crowded_out(
  jobs: [Job],
  above: [Int],
  wish: Int,
  spendable: Int,
  paid: Set<Int>,
) -> Bool {
  every ids: Set<Int> {
    if builds(jobs, ids, above, paid) and ids.has(wish) { cost_of(jobs, ids) > spendable }
  }
}
