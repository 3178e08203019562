import ../share/job_list { job }
import ./preferences { from_pairs }

const four_projects = [job(1, 50), job(2, 40), job(3, 40), job(4, 10)]

fn ranked(voters: [Preferences]) -> List<(Int, Int)> {
  rank(voters, four_projects).map(score => (score.project.id, score.points))
}

fn gaps(voters: [Preferences]) -> List<Int> {
  rank(voters, four_projects).sorted_by(score => score.project.id).map(score => score.gap())
}

test "a project gets two points from each relative for each project that it's above" {
  voters = [from_pairs([(1, 2), (2, 3), (3, 4)]), from_pairs([(3, 1), (1, 4), (4, 2)])]
  expect ranked(voters) == [(1, 10), (3, 8), (2, 4), (4, 2)]
  expect gaps(voters) == [1, 2, 2, 1]
}

test "a project that nobody has been asked about is neither helped nor harmed" {
  expect ranked([from_pairs([(1, 4)])]) == [(1, 4), (2, 3), (3, 3), (4, 2)]
}

test "a tie goes to the cheaper project, and then to the earlier one" {
  opposites = [from_pairs([(1, 2), (2, 3), (3, 4)]), from_pairs([(4, 3), (3, 2), (2, 1)])]
  expect ranked(opposites) == [(4, 6), (2, 6), (3, 6), (1, 6)]
  expect rank(opposites, four_projects.reversed()) == rank(opposites, four_projects)
}

test "someone who hasn't finished disagrees only as far as is certain" {
  expect gaps([from_pairs([(1, 2), (2, 3), (3, 4)]), from_pairs([(2, 1)])]) == [1, 0, 0, 0]
  expect gaps([from_pairs([(2, 1)])]) == [0, 0, 0, 0] and gaps([]) == [0, 0, 0, 0]
}

// Project 5 has been removed, but answers about it remain.
type DrawnId = Int where 1 <= it <= 5

test "each relative hands out the same points, however much they've answered" (
  drawn: List<(DrawnId, DrawnId)>,
) {
  known = from_pairs(drawn.map(((winner, loser)) => (Int(winner), Int(loser))))
  expect rank([known], four_projects).sum(score => score.points) == 12
}

// What "certain" means, with no counting: it tries each way that the person might finish.
test "a place is as wide as the rankings that the person could still end up with" (
  drawn: List<(DrawnId, DrawnId)>,
) {
  var pairs = List<(Int, Int)>()
  for (winner, loser) in drawn {
    if not from_pairs(pairs).has_settled(winner, loser) { pairs.push((winner, loser)) }
  }

  endings = orders_of([1, 2, 3, 4, 5])
    .filter(
      order => pairs.all(((winner, loser)) => position(order, winner) < position(order, loser))
    )
    .map(order => order.filter(id => id != 5))
  for score in rank([from_pairs(pairs)], four_projects) {
    positions = endings.map(order => position(order, score.project.id))
    expect positions.min() == score.places[0].best and positions.max() == score.places[0].worst
  }
}

fn position(order: [Int], id: Int) -> Int { 1 + (order.find(id) else panic("it's listed")) }

fn orders_of(ids: [Int]) -> List<List<Int>> {
  if ids.is_empty() { return [[]] }
  ids.flat_map(last => orders_of(ids.filter(id => id != last)).map(order => order + [last]))
}
