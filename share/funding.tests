import ./job_list { job }

const scaffolding = 1
const roof = 2
const walls = 3
const loft = 4
const porch = 5

const farm: JobList = [
  job(scaffolding, 30),
  job(roof, 200, needs: [scaffolding]),
  job(walls, 80, needs: [scaffolding]),
  job(loft, 150, needs: [roof]),
  job(porch, 20),
]

fn Plan.ids(self) -> List<Int> { @work.map(it => it.id) }

test "scaffolding that two projects need is paid for by the first" {
  plan = fund(farm, [walls, roof], 310)
  expect plan.turns.map(turn => turn.price()) == [110, 200]
  expect plan.ids() == [scaffolding, roof, walls] and plan.left == 0
}

test "a project that's one short is skipped, along with its preparation" {
  plan = fund(farm, [roof, porch], 229)
  expect plan.ids() == [porch] and plan.left == 209
}

test "preparation that a skipped project needed is charged to the next that needs it" {
  plan = fund(farm, [roof, walls], 120)
  expect plan.ids() == [scaffolding, walls] and plan.left == 10
}

test "a project that a favorite needs is funded with it, and costs nothing more" {
  plan = fund(farm, [loft, porch, roof], 380)
  expect plan.turns.map(turn => turn.is_funded()) == [true, false, true]
  expect plan.ids() == [scaffolding, roof, loft] and plan.left == 0
}

test "nothing is spent with no wishes or no money" {
  expect fund(farm, [], 500).left == 500
  expect fund(farm, [porch], 0).work.is_empty()
}

// ## Against a plain model

type Small = Int where 0 <= it < 8
type Budget = Int where 0 <= it <= 30
data DrawnJob { cost: Small, needs: List<Small> }

fn drawn_jobs(drawn: [DrawnJob]) -> JobList {
  jobs = List.filled_by(min(drawn.size, 8), id => {
    job(
      id,
      drawn[id].cost,
      List.filled_by(id, need => need).filter(need => drawn[id].needs.any(it => it == need)),
    )
  })

  JobList.of(jobs) else panic("each job needs only earlier ones")
}

// Here a job's id is its position.
fn add_with_needs(jobs: [Job], id: Int, edit basket: List<Int>) {
  if basket.has(id) { return }
  basket.push(id)
  for need in jobs[id].needs { add_with_needs(jobs, need, edit basket) }
}

test "the plan is the same as from adding up the whole basket at each turn" (
  drawn: List<DrawnJob>,
  drawn_wishes: List<Small>,
  budget: Budget,
) {
  jobs = drawn_jobs(drawn)
  wishes = drawn_wishes.filter(id => id < jobs.size).map(id => Int(id))
  var basket = List<Int>(), prices = List<Int>()
  for id in wishes {
    var fuller = copy basket
    add_with_needs(jobs, id, edit fuller)
    prices.push(fuller[basket.size..].sum(it => jobs[it].cost))
    if fuller.sum(it => jobs[it].cost) <= budget { basket = fuller }
  }

  plan = fund(jobs, wishes, budget)
  expect plan.ids() == basket.sorted()
  expect plan.turns.map(turn => turn.price()) == prices
  expect job_list.is_in_building_order(plan.work)
  expect plan.turns.all(turn => turn.is_funded() == basket.has(turn.project))
}
