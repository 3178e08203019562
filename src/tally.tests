import ../share/contingency { Percent }
import ../share/funding { fund }
import ../share/job_list { JobList, job }
import ./preferences { from_pairs }

const four_projects = [job(1, 50), job(2, 40), job(3, 40), job(4, 10)]

fn ranked(voters: [Preferences]) -> List<(Int, Int)> {
  rank(voters, four_projects).map(score => (score.project.id, score.points))
}

fn gaps(voters: [Preferences]) -> List<Int> {
  rank(voters, four_projects).sorted_by(score => score.project.id).map(score => score.gap())
}

test "a project gets two points from each relative for each project that it's above" {
  voters = [from_pairs([(1, 2), (2, 3), (3, 4)]), from_pairs([(3, 1), (1, 4), (4, 2)])]
  expect ranked(voters) == [(1, 10), (3, 8), (2, 4), (4, 2)]
  expect gaps(voters) == [1, 2, 2, 1]
}

test "projects that nobody has compared come last, cheapest first and then by entry" {
  expect ranked([from_pairs([(1, 4)])]) == [(1, 4), (4, 2), (2, 3), (3, 3)]
  expect ranked([from_pairs([(2, 3)])]) == [(2, 4), (3, 2), (4, 3), (1, 3)]
}

test "one relative's answers are enough to compare a project, but only with another on the list" {
  (removed, ann) = (5, from_pairs([(1, 2)]))
  expect ranked([ann, from_pairs([(3, 1)])]) == [(3, 7), (1, 6), (2, 5), (4, 6)]
  expect ranked([from_pairs([(1, 2), (3, removed)])]) == [(1, 4), (2, 2), (4, 3), (3, 3)]
  expect ranked([from_pairs([(1, removed), (removed, 2)])]) == [(1, 4), (2, 2), (4, 3), (3, 3)]
}

test "a tie goes to the cheaper project, and then to the earlier one" {
  opposites = [from_pairs([(1, 2), (2, 3), (3, 4)]), from_pairs([(4, 3), (3, 2), (2, 1)])]
  expect ranked(opposites) == [(4, 6), (2, 6), (3, 6), (1, 6)]
  expect rank(opposites, four_projects.reversed()) == rank(opposites, four_projects)
}

test "someone who hasn't finished disagrees only as far as is certain" {
  expect gaps([from_pairs([(1, 2), (2, 3), (3, 4)]), from_pairs([(2, 1)])]) == [1, 0, 0, 0]
  expect gaps([from_pairs([(2, 1)])]) == [0, 0, 0, 0] and gaps([]) == [0, 0, 0, 0]
}

// Project 5 has been removed, but answers about it remain.
type DrawnId = Int where 1 <= it <= 5

test "each relative hands out the same points, however much they've answered" (
  drawn: List<(DrawnId, DrawnId)>,
) {
  known = from_pairs(drawn.map(((winner, loser)) => (Int(winner), Int(loser))))
  expect rank([known], four_projects).sum(score => score.points) == 12
}

// What "certain" means, with no counting: it tries each way that the person might finish.
test "a place is as wide as the rankings that the person could still end up with" (
  drawn: List<(DrawnId, DrawnId)>,
) {
  pairs = without_contradictions(drawn)
  endings = orders_of([1, 2, 3, 4, 5])
    .filter(
      order => pairs.all(((winner, loser)) => position(order, winner) < position(order, loser))
    )
    .map(order => order.filter(id => id != 5))
  for score in rank([from_pairs(pairs)], four_projects) {
    positions = endings.map(order => position(order, score.project.id))
    expect positions.min() == score.places[0].best and positions.max() == score.places[0].worst
  }
}

type Cost = Int where 0 <= it <= 4
type Budget = Int where 0 <= it <= 12
data DrawnJob { cost: Cost, needs: List<DrawnId>, is_preparation: Bool }
type DrawnJobs = List<DrawnJob> where it.size == 6
type DrawnVoters = List<List<(DrawnId, DrawnId)>> where 1 <= it.size <= 3

// The sixth job is the new one, so it may need any of the others, and no answer is about it.
test "adding a project neither drops a compared project from the plan, nor brings one in" (
  drawn_jobs: DrawnJobs,
  drawn_voters: DrawnVoters,
  budget: Budget,
  drawn_percent: Percent?,
) {
  percent = drawn_percent else 0
  voters = drawn_voters.map(drawn => from_pairs(without_contradictions(drawn)))
  var jobs = List<Job>()
  for at, drawn in drawn_jobs {
    jobs.push(Job {
      ..job(at + 1, drawn.cost, drawn.needs.filter(id => id <= at).map(id => Int(id))),
      kind: if drawn.is_preparation and at < 5 { :preparation } else { :project },
    })
  }

  expect compared_and_funded(voters, jobs, budget, percent)
    == compared_and_funded(voters, jobs[..5], budget, percent)
}

fn compared_and_funded(
  voters: [Preferences],
  jobs: [Job],
  budget: Budget,
  percent: Percent,
) -> List<Int> {
  ranking = rank(voters, jobs.filter(it => it.kind == :project))
  listed = JobList.of(jobs) else panic("each needs only earlier ones")
  plan = fund(listed, ranking.map(score => score.project.id), budget, percent)
  ranking
    .filter(score => score.is_compared and plan.paid.has(score.project.id))
    .map(score => score.project.id)
}

fn without_contradictions(drawn: [(DrawnId, DrawnId)]) -> List<(Int, Int)> {
  var pairs = List<(Int, Int)>()
  for (winner, loser) in drawn {
    if not from_pairs(pairs).has_settled(winner, loser) { pairs.push((winner, loser)) }
  }

  pairs
}

fn position(order: [Int], id: Int) -> Int { 1 + (order.find(id) else panic("it's listed")) }

fn orders_of(ids: [Int]) -> List<List<Int>> {
  if ids.is_empty() { return [[]] }
  ids.flat_map(last => orders_of(ids.filter(id => id != last)).map(order => order + [last]))
}
