// Combines the relatives' rankings by points, and measures how far apart they are.
import ../share/job_list { Job }
import ./preferences { Preferences }

// The highest and lowest place that a project can still have in someone's ranking, counting from 1.
// They're the same once the person has settled it against every other.
pub data Place { best: Int, worst: Int }

pub fn place_of(known: Preferences, projects: [Job], id: Int) -> Place {
  Place {
    best: 1 + projects.count(other => known.prefers(other.id, id)),
    worst: projects.size - projects.count(other => known.prefers(id, other.id)),
  }
}

// How many of the pairs of projects someone has settled, whether directly or not.
pub data Progress { settled: Int, pairs: Int }

pub fn progress(known: Preferences, projects: [Job]) -> Progress {
  Progress {
    settled: projects.sum(upper => projects.count(lower => known.prefers(upper.id, lower.id))),
    pairs: projects.size * (projects.size - 1) / 2,
  }
}

// This comes to two points for each project that it's above, and one for each that's unsettled.
pub fn points_from(known: Preferences, projects: [Job], id: Int) -> Int {
  place = place_of(known, projects, id)
  (projects.size - place.best) + (projects.size - place.worst)
}

fn total_points(voters: [Preferences], projects: [Job], id: Int) -> Int {
  voters.sum(known => points_from(known, projects, id))
}

// `places` has one for each voter, in their order.
pub data Score { project: Job, points: Int, places: List<Place> }

// The family's ranking. A tie goes to the cheaper project, and then to the one entered first.
pub fn rank(voters: [Preferences], projects: [Job]) -> List<Score> {
  claim result.size == projects.size
  claim every project in projects { result.any(score => score.project == project) }
  claim every score in result {
    score.points == total_points(voters, projects, score.project.id)
  }

  claim every at, score in result {
    every above in 0..at { result[above].points >= score.points }
  }

  var scores = projects.map(project => Score {
    project,
    points: total_points(voters, projects, project.id),
    places: voters.map(known => place_of(known, projects, project.id)),
  })

  scores.sort_by(score => (-score.points, score.project.cost, score.project.id))
  scores
}

// How many places apart the keenest and the least keen relative are sure to be. So someone who has
// yet to place a project doesn't disagree with anyone about it.
pub fn Score.gap(self) -> Int {
  keenest = @places.map(place => place.worst).min() else return 0
  least_keen = @places.map(place => place.best).max() else return 0
  max(0, least_keen - keenest)
}

// Of two projects, one that the whole family prefers always gets more points.
pub proof fn unanimous_choice_wins(
  voters: List<Preferences>,
  projects: List<Job>,
  better: Job,
  worse: Job,
) {
  require not voters.is_empty() and projects.has(better) and projects.has(worse)
  require every known in voters { known.is_consistent() and known.prefers(better.id, worse.id) }
  claim total_points(voters, projects, better.id) > total_points(voters, projects, worse.id)

  prove every known in voters {
    points_from(known, projects, better.id) > points_from(known, projects, worse.id)
  } by {
    preferred_gets_more(known, projects, better, worse)
  }
}

proof fn preferred_gets_more(known: Preferences, projects: List<Job>, better: Job, worse: Job) {
  require projects.has(worse) and known.is_consistent() and known.prefers(better.id, worse.id)
  claim points_from(known, projects, better.id) > points_from(known, projects, worse.id)
}
