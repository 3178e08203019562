// The lemmas behind the claims in ../funding.stet. `is_fair_so_far` holds before the first turn,
// and each turn keeps it.
part of funding

// All that's true between one turn and the next.
spec fn is_fair_so_far(
  jobs: [Job],
  wishes: [Int],
  spendable: Int,
  paid: Set<Int>,
  turns: [Turn],
  left: Int,
) -> Bool {
  turns.size <= wishes.size
    and is_the_plan(jobs, wishes[..turns.size], spendable, paid)
    and is_complete(jobs, paid)
    and left >= 0
    and cost_of(jobs, paid) + left == spendable
    and hands_the_money_down(wishes, spendable - cost_of_booked(jobs), turns, left)
    and has_a_reason_for_each(jobs, wishes, paid)
    and charges_each_job_once(jobs, paid, turns)
    and skips_only_what_wont_fit(jobs, spendable, paid, turns)
}

spec fn hands_the_money_down(wishes: [Int], first: Int, turns: [Turn], left: Int) -> Bool {
  left == first - turns.sum(turn => turn.spent())
    and turns.size <= wishes.size
    and every i, turn in turns {
      turn.project == wishes[i] and turn.available == first - turns[..i].sum(above => above.spent())
    }
}

spec fn has_a_reason_for_each(jobs: [Job], wishes: [Int], paid: Set<Int>) -> Bool {
  every id in paid {
    is_booked(jobs, id) or wishes.has(id) or is_needed(jobs, paid, id)
  }
}

spec fn charges_each_job_once(jobs: [Job], paid: Set<Int>, turns: [Turn]) -> Bool {
  (every job in jobs { paid.has(job.id) == is_paid_for(job, turns) })
    and every i, turn in turns { turn.unpaid == still_to_pay(jobs, turn.project, turns[..i]) }
}

spec fn skips_only_what_wont_fit(
  jobs: [Job],
  spendable: Int,
  paid: Set<Int>,
  turns: [Turn],
) -> Bool {
  every turn in turns {
    if turn.is_funded() {
      paid.has(turn.project)
    } else {
      cannot_be_added(jobs, paid, turn.project, spendable)
    }
  }
}

// ## Before the first turn

proof fn starts_with_the_booked(
  jobs: [Job],
  wishes: [Int],
  spendable: Int,
  paid: Set<Int>,
  turns: [Turn],
  left: Int,
) {
  require every job in jobs { paid.has(job.id) == job.is_booked() }
  require every id in paid { is_booked(jobs, id) }
  require is_complete(jobs, paid) and cost_of(jobs, paid) == cost_of_booked(jobs)
  require turns.is_empty() and 0 <= left == spendable - cost_of_booked(jobs)
  claim is_fair_so_far(jobs, wishes, spendable, paid, turns, left)
}

// ## One turn

// `paid` and `turns` are as they were before this turn, and `next` and `left` as they are after it.
proof fn takes_a_turn(
  jobs: JobList,
  wishes: [Int],
  spendable: Int,
  paid: Set<Int>,
  turns: [Turn],
  needed: Set<Int>,
  turn: Turn,
  next: Set<Int>,
  left: Int,
) {
  require is_fair_so_far(jobs, wishes, spendable, paid, turns, turn.available)
  require turns.size < wishes.size and turn.project == wishes[turns.size]
  require with_prerequisites(jobs, turn.project) returns _
  require identical(needed, with_prerequisites(jobs, turn.project))
  require identical(turn.unpaid, jobs.filter(job => needed.has(job.id) and not paid.has(job.id)))
  require turn.is_funded() returns _ and turn.price() returns _
  require if turn.is_funded() {
    left == turn.available - turn.price()
      and every id: Int { next.has(id) == (paid.has(id) or needed.has(id)) }
  } else {
    left == turn.available and identical(next, paid)
  }

  claim is_fair_so_far(jobs, wishes, spendable, next, turns + [turn], left)

  finds_what_is_unpaid(jobs, turn.project, turns, needed, paid)
  prove turn.price()
    == jobs.filter(job => needed.has(job.id) and not paid.has(job.id)).sum(job => job.charge())
  if turn.is_funded() {
    costs_add_up(jobs, paid, needed, next)
  } else {
    more_jobs_cost_more(jobs, paid, needed)
    prove cannot_be_added(jobs, paid, turn.project, spendable)
  }

  prove cost_of(jobs, next) + left == spendable and left >= 0
  prove is_complete(jobs, next)
  extends_the_plan(jobs, wishes, turns.size, spendable, paid, needed, next)
  prove hands_the_money_down(wishes, spendable - cost_of_booked(jobs), turns + [turn], left)
  prove has_a_reason_for_each(jobs, wishes, next)
  prove charges_each_job_once(jobs, next, turns + [turn])
  prove skips_only_what_wont_fit(jobs, spendable, next, turns + [turn])
}

proof fn finds_what_is_unpaid(
  jobs: [Job],
  project: Int,
  earlier: [Turn],
  needed: Set<Int>,
  paid: Set<Int>,
) {
  require every job in jobs { needed.has(job.id) == is_required(jobs, job.id, project) }
  require every job in jobs { paid.has(job.id) == is_paid_for(job, earlier) }
  claim jobs.filter(job => needed.has(job.id) and not paid.has(job.id))
    == still_to_pay(jobs, project, earlier)

  filter_same(
    jobs,
    job => needed.has(job.id) and not paid.has(job.id),
    job => is_required(jobs, job.id, project) and not is_paid_for(job, earlier),
  )
}

proof fn more_jobs_cost_more(jobs: [Job], paid: Set<Int>, needed: Set<Int>) {
  spec extra =
    jobs.filter(job => needed.has(job.id) and not paid.has(job.id)).sum(job => job.charge())
  claim every ids: Set<Int> {
    if covers(jobs, ids, paid) and covers(jobs, ids, needed) {
      cost_of(jobs, ids) >= cost_of(jobs, paid) + extra
    }
  }
}

proof fn costs_add_up(jobs: [Job], paid: Set<Int>, needed: Set<Int>, both: Set<Int>) {
  require every id: Int { both.has(id) == (paid.has(id) or needed.has(id)) }
  claim cost_of(jobs, both)
    == cost_of(jobs, paid)
      + jobs.filter(job => needed.has(job.id) and not paid.has(job.id)).sum(job => job.charge())

  if jobs.size > 0 { costs_add_up(jobs[..jobs.size - 1], paid, needed, both) }
}

proof fn extends_the_plan(
  jobs: [Job],
  wishes: [Int],
  at: Int,
  spendable: Int,
  paid: Set<Int>,
  needed: Set<Int>,
  next: Set<Int>,
) {
  require 0 <= at < wishes.size and is_the_plan(jobs, wishes[..at], spendable, paid)
  require is_enough_for(jobs, needed, wishes[at])
  require every job in jobs { needed.has(job.id) == is_required(jobs, job.id, wishes[at]) }
  require is_complete(jobs, next) and cost_of(jobs, next) <= spendable
  require (next == paid and cannot_be_added(jobs, paid, wishes[at], spendable))
    or every id: Int { next.has(id) == (paid.has(id) or needed.has(id)) }
  claim is_the_plan(jobs, wishes[..at + 1], spendable, next)

  prove has_nothing_spare(jobs, wishes[..at], paid)
  prove every ids: Set<Int> {
    if builds(jobs, ids, wishes[..at + 1], next) { builds(jobs, ids, wishes[..at], paid) }
  }

  prove has_nothing_spare(jobs, wishes[..at + 1], next)
  prove every i in 0..at {
    next.has(wishes[i]) or is_crowded_out(jobs, wishes[..i], wishes[i], spendable, next)
  } by {
    prove paid.has(wishes[i]) or is_crowded_out(jobs, wishes[..i], wishes[i], spendable, paid)
    prove every ids: Set<Int> {
      if builds(jobs, ids, wishes[..i], next) { builds(jobs, ids, wishes[..i], paid) }
    }
  }
}

// ## After the last turn

proof fn pays_only_with_reason(jobs: JobList, wishes: [Int], paid: Set<Int>, work: [Job]) {
  require has_a_reason_for_each(jobs, wishes, paid)
  require work == jobs.filter(job => paid.has(job.id))
  claim every job in work {
    job.is_booked() or wishes.has(job.id) or any other in work { other.needs.has(job.id) }
  }
}
