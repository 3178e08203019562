import ./job_list { Booking, job }

const scaffolding = 1
const roof = 2
const walls = 3
const loft = 4
const porch = 5

const farm: JobList = [
  job(scaffolding, 30),
  job(roof, 200, needs: [scaffolding]),
  job(walls, 80, needs: [scaffolding]),
  job(loft, 150, needs: [roof]),
  job(porch, 20),
]

fn Plan.ids(self) -> List<Int> { @work.map(it => it.id) }

test "scaffolding that two projects need is paid for by the first" {
  plan = fund(farm, [walls, roof], 310, 0)
  expect plan.turns.map(turn => turn.price()) == [110, 200]
  expect plan.ids() == [scaffolding, roof, walls] and plan.left == 0
}

test "a project that's one short is skipped, along with its preparation" {
  plan = fund(farm, [roof, porch], 229, 0)
  expect plan.ids() == [porch] and plan.left == 209
}

test "preparation that a skipped project needed is charged to the next that needs it" {
  plan = fund(farm, [roof, walls], 120, 0)
  expect plan.ids() == [scaffolding, walls] and plan.left == 10
}

test "a project that a favorite needs is funded with it, and costs nothing more" {
  plan = fund(farm, [loft, porch, roof], 380, 0)
  expect plan.turns.map(turn => turn.is_funded()) == [true, false, true]
  expect plan.ids() == [scaffolding, roof, loft] and plan.left == 0
}

test "nothing is spent with no wishes or no money" {
  expect fund(farm, [], 500, 0).left == 500
  expect fund(farm, [porch], 0, 0).work.is_empty()
}

fn farm_with_roof_booked(actual_cost: Money?) -> JobList {
  var jobs: List<Job> = copy farm
  jobs[0].booking = Booking {}
  jobs[1].booking = Booking { actual_cost }
  JobList.of(jobs) else panic("the scaffolding is booked too")
}

test "booked work is paid for first, and a project pays nothing for a booked prerequisite" {
  jobs = farm_with_roof_booked(none)
  expect fund(jobs, [], 230, 0).ids() == [scaffolding, roof]
  plan = fund(jobs, [loft, walls, porch], 310, 0)
  expect plan.turns.map(turn => turn.price()) == [150, 80, 20]
  expect plan.ids() == [scaffolding, roof, walls] and plan.left == 0
}

test "an actual cost takes the place of a quote, even if it's nothing" {
  expect fund(farm_with_roof_booked(270), [walls, porch], 310, 0).left == 10
  expect fund(farm_with_roof_booked(0), [], 30, 0).left == 0
}

test "a project that would need any of the contingency is skipped" {
  plan = fund(farm, [roof, porch], 256, 10)
  expect plan.ids() == [scaffolding, roof] and (plan.set_aside, plan.left) == (26, 0)
  tighter = fund(farm, [roof, porch], 255, 10)
  expect tighter.ids() == [porch] and (tighter.set_aside, tighter.left) == (26, 209)
  expect tighter.turns.map(turn => turn.available) == [229, 229]
}

test "quoted work uses the contingency only once the rest of the budget has gone" {
  (budget, set_aside, left) = each((257, 26, 1), (256, 26, 0), (255, 25, 0), (230, 0, 0))
  plan = fund(farm_with_roof_booked(none), [porch], Money(budget), 10)
  expect plan.ids() == [scaffolding, roof] and (plan.set_aside, plan.left) == (set_aside, left)
}

test "an overrun uses the contingency first, and a saving doesn't add to it" {
  (roof_cost, set_aside, left) =
    each((199, 30, 41), (200, 30, 40), (201, 29, 40), (230, 0, 40), (231, 0, 39), (270, 0, 0))
  plan = fund(farm_with_roof_booked(Money(roof_cost)), [walls], 300, 10)
  expect plan.ids() == [scaffolding, roof] and (plan.set_aside, plan.left) == (set_aside, left)
}

// ## Against a plain model

type Small = Int where 0 <= it < 8
type Budget = Int where 0 <= it <= 30
data DrawnJob { cost: Small, needs: List<Small> }

fn drawn_jobs(drawn: [DrawnJob]) -> JobList {
  jobs = List.filled_by(min(drawn.size, 8), id => {
    job(
      id,
      drawn[id].cost,
      List.filled_by(id, need => need).filter(need => drawn[id].needs.any(it => it == need)),
    )
  })

  JobList.of(jobs) else panic("each job needs only earlier ones")
}

// Here a job's id is its position.
fn add_with_needs(jobs: [Job], id: Int, edit basket: List<Int>) {
  if basket.has(id) { return }
  basket.push(id)
  for need in jobs[id].needs { add_with_needs(jobs, need, edit basket) }
}

test "the plan is the same as from adding up the whole basket at each turn" (
  drawn: List<DrawnJob>,
  drawn_wishes: List<Small>,
  drawn_bookings: List<(Small, Small?)>,
  budget: Budget,
  drawn_percent: Percent?,
) {
  percent = drawn_percent else 0
  var jobs = drawn_jobs(drawn), basket = List<Int>(), prices = List<Int>()
  var costs = jobs.map(it => Int(it.cost))
  for (id, actual_cost) in drawn_bookings {
    if id >= jobs.size { continue }
    var fuller = copy basket, new_costs = copy costs
    add_with_needs(jobs, id, edit fuller)
    new_costs[id] = actual_cost else jobs[id].cost
    if fuller.sum(it => new_costs[it]) > budget { continue }
    var booked = jobs.map(it => Job {
      ..it,
      booking: if fuller.has(it.id) { it.booking else Booking {} } else { none },
    })

    booked[id].booking = Booking { actual_cost: actual_cost.map(it => Money(it)) }
    (jobs, basket, costs) =
      (JobList.of(booked) else panic("its needs are booked"), fuller, new_costs)
  }

  // The contingency grows a pound at a time, until it's big enough with what the overrun took
  // from it, or the money has run out.
  overrun = max(0, basket.sum(it => costs[it]) - basket.sum(it => jobs[it].cost))
  var set_aside = 0
  while (set_aside + overrun) * 100 < budget * percent
      and basket.sum(it => costs[it]) + set_aside < budget {
    set_aside += 1
  }

  wishes = drawn_wishes.filter(id => id < jobs.size).map(id => Int(id))
  for id in wishes {
    var fuller = copy basket
    add_with_needs(jobs, id, edit fuller)
    prices.push(fuller[basket.size..].sum(it => costs[it]))
    if fuller.sum(it => costs[it]) + set_aside <= budget { basket = fuller }
  }

  plan = fund(jobs, wishes, budget, percent)
  expect plan.ids() == basket.sorted() and plan.set_aside == set_aside
  expect plan.left == budget - set_aside - basket.sum(it => costs[it])
  expect plan.turns.map(turn => turn.price()) == prices
  expect job_list.is_in_building_order(plan.work)
  expect plan.turns.all(turn => turn.is_funded() == basket.has(turn.project))
}
