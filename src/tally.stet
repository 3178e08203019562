// Combines the relatives' rankings by points, and measures how far apart they are.
import ../share/job_list { Job, unbooked }
import ./preferences { Preferences }

part proofs/tally

// The highest and lowest place that a project can still have in someone's ranking, counting from 1.
// They're the same once the person has settled it against every other.
pub data Place { best: Int, worst: Int }

pub fn place_of(known: Preferences, projects: [Job], id: Int) -> Place {
  claim is_place(result, known, projects, id)

  Place {
    best: 1 + projects.count(other => known.prefers(other.id, id)),
    worst: projects.size - projects.count(other => known.prefers(id, other.id)),
  }
}

// How many of the pairs of projects someone has settled, whether directly or not.
pub data Progress { settled: Int, pairs: Int }

pub fn progress(known: Preferences, projects: [Job]) -> Progress {
  claim (result.settled != 0) == has_answered(known, projects)

  Progress {
    settled: projects.sum(upper => projects.count(lower => known.prefers(upper.id, lower.id))),
    pairs: projects.size * (projects.size - 1) / 2,
  }
}

// This comes to two points for each project that it's above, and one for each that's unsettled.
pub fn points_from(known: Preferences, projects: [Job], id: Int) -> Int {
  claim if known.is_consistent() and projects.count(other => other.id == id) == 1 {
    result == projects.sum(other => share_of_pair(known, id, other.id))
  }

  proof shares_add_up(known, projects, id)
  place = place_of(known, projects, id)
  (projects.size - place.best) + (projects.size - place.worst)
}

internal fn total_points(voters: [Preferences], projects: [Job], id: Int) -> Int {
  // `rank` shares this with its claims, so only this would notice a voter who counted for more.
  claim result == voters.sum(
    known => projects.size - 1 + count_below(known, projects, id) - count_above(known, projects, id)
  )

  voters.sum(known => points_from(known, projects, id))
}

// Whether any voter has settled a project against another that's on the list.
pub fn is_compared(voters: [Preferences], projects: [Job], id: Int) -> Bool {
  // `rank` shares this with its claims, so it has its own.
  claim result == any known in voters {
    any other in projects {
      other.id != id and (known.prefers(id, other.id) or known.prefers(other.id, id))
    }
  }

  voters.any(known => projects.any(other => other.id != id and known.has_settled(id, other.id)))
}

// `places` has one for each voter, in their order.
pub data Score { project: Job, is_compared: Bool, points: Int, places: List<Place> }

// How many places apart the keenest and the least keen relative are sure to be. So someone who has
// yet to place a project doesn't disagree with anyone about it.
pub fn Score.gap(self) -> Int {
  claim result >= 0
  claim every keen in @places {
    every cool in @places { cool.best - keen.worst <= result }
  }

  claim result == 0 or any keen in @places {
    any cool in @places { cool.best - keen.worst == result }
  }

  keenest = @places.map(place => place.worst).min() else return 0
  least_keen = @places.map(place => place.best).max() else return 0
  max(0, least_keen - keenest)
}

// The family's ranking. Compared projects come first, by points, and then the rest, whose points
// are nobody's choice. A tie goes to the cheaper project, and then to the one entered first.
pub fn rank(voters: [Preferences], projects: [Job]) -> List<Score> {
  claim is_permutation(result.map(score => score.project), projects)
  claim result.size == projects.size
  claim every project in projects { result.any(score => score.project == project) }
  claim every score in result {
    score.points == total_points(voters, projects, score.project.id)
      and score.is_compared == is_compared(voters, projects, score.project.id)
  }

  claim every at, score in result {
    every above in 0..at { goes_before(result[above], score) }
  }

  claim every score in result {
    score.places.size == voters.size
      and every i, known in voters { is_place(score.places[i], known, projects, score.project.id) }
  }

  var scores = projects.map(project => Score {
    project,
    is_compared: is_compared(voters, projects, project.id),
    points: total_points(voters, projects, project.id),
    places: voters.map(known => place_of(known, projects, project.id)),
  })

  scores.sort_by(score => {
    points = if score.is_compared { score.points } else { 0 }
    (not score.is_compared, -points, score.project.cost, score.project.id)
  })

  scores
}

// The ranking that's shown. Booked projects leave it, and places are counted without them. But they
// still count toward the others' points, so booking reorders nothing.
pub fn rank_unbooked(voters: [Preferences], projects: [Job]) -> List<Score> {
  spec kept = rank(voters, projects).filter(score => not score.project.is_booked())
  claim result.size == kept.size
  claim every at, score in result {
    score.project == kept[at].project
      and score.points == kept[at].points
      and score.is_compared == kept[at].is_compared
  }

  claim result.map(score => score.project.id) == wishes_in(rank(voters, projects))
  claim is_permutation(result.map(score => score.project), unbooked(projects))
  claim every score in result {
    score.places.size == voters.size and every i, known in voters {
      is_place(score.places[i], known, unbooked(projects), score.project.id)
    }
  }

  (ranking, open) = (rank(voters, projects), unbooked(projects))
  shown = ranking.filter(score => not score.project.is_booked()).map(score => Score {
    ..score,
    places: voters.map(known => place_of(known, open, score.project.id)),
  })

  proof leaves_out_the_booked(ranking, shown, projects)
  shown
}

// ## What the claims mean

// A project comes after all that the person likes more, and before all that they like less.
pub spec fn is_place(place: Place, known: Preferences, projects: [Job], id: Int) -> Bool {
  place.best - 1 == count_above(known, projects, id)
    and projects.size - place.worst == count_below(known, projects, id)
}

internal spec fn count_above(known: Preferences, projects: [Job], id: Int) -> Int {
  projects.count(other => known.prefers(other.id, id))
}

internal spec fn count_below(known: Preferences, projects: [Job], id: Int) -> Int {
  projects.count(other => known.prefers(id, other.id))
}

// Answers that only concern jobs which have left the list don't count as a start.
pub spec fn has_answered(known: Preferences, projects: [Job]) -> Bool {
  any upper in projects {
    any lower in projects { known.prefers(upper.id, lower.id) }
  }
}

// A pair of projects is worth two points, which are split while it's unsettled.
spec fn share_of_pair(known: Preferences, id: Int, other: Int) -> Int {
  if known.prefers(id, other) { 2 } else if known.has_settled(id, other) { 0 } else { 1 }
}

internal spec fn goes_before(first: Score, second: Score) -> Bool {
  match (first.is_compared, second.is_compared) {
    (true, true) => first.points > second.points
      or (first.points == second.points and wins_a_tie(first.project, second.project))
    (true, false) => true
    (false, true) => false
    (false, false) => wins_a_tie(first.project, second.project)
  }
}

spec fn wins_a_tie(first: Job, second: Job) -> Bool {
  first.cost < second.cost or (first.cost == second.cost and first.id <= second.id)
}

// The ids of a ranking's unbooked projects, which are those that get a turn.
pub spec fn wishes_in(ranking: [Score]) -> [Int] {
  ranking.filter(score => not score.project.is_booked()).map(score => score.project.id)
}
