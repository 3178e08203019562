// Proves two ways in which the points are fair.
import ../../share/job_list { Job }
import ../preferences { Preferences }
import ../tally { count_above, count_below, points_from, total_points }

// Of two projects, one that the whole family prefers always gets more points.
pub proof fn unanimous_choice_wins(
  voters: List<Preferences>,
  projects: List<Job>,
  better: Job,
  worse: Job,
) {
  require not voters.is_empty() and projects.has(better) and projects.has(worse)
  require every known in voters { known.is_consistent() and known.prefers(better.id, worse.id) }
  claim total_points(voters, projects, better.id) > total_points(voters, projects, worse.id)

  prove every known in voters {
    points_from(known, projects, better.id) > points_from(known, projects, worse.id)
  } by {
    preferred_gets_more(known, projects, better, worse)
  }
}

proof fn preferred_gets_more(known: Preferences, projects: List<Job>, better: Job, worse: Job) {
  require projects.has(worse) and known.is_consistent() and known.prefers(better.id, worse.id)
  claim points_from(known, projects, better.id) > points_from(known, projects, worse.id)

  preferred_is_higher(known, projects, better, worse)
}

proof fn preferred_is_higher(known: Preferences, projects: [Job], better: Job, worse: Job) {
  require projects.has(worse) and known.prefers(better.id, worse.id)
  require not known.prefers(worse.id, worse.id)
  claim count_above(known, projects, better.id) <= count_above(known, projects, worse.id)
  claim count_below(known, projects, better.id) > count_below(known, projects, worse.id)
}

// However much or little a relative has answered, they hand out two points for each pair.
pub proof fn everyone_hands_out_the_same(known: Preferences, projects: List<Job>) {
  claim projects.sum(project => points_from(known, projects, project.id))
    == projects.size * (projects.size - 1)

  // Each settled pair has one project above and one below.
  sum_by_rows_or_columns(
    projects,
    projects,
    (upper, lower) => Int(known.prefers(upper.id, lower.id)),
    upper => count_below(known, projects, upper.id),
    lower => count_above(known, projects, lower.id),
  )

  points_add_up(known, projects, projects)
}

proof fn points_add_up(known: Preferences, projects: List<Job>, given: [Job]) {
  claim given.sum(project => points_from(known, projects, project.id))
    == given.size * (projects.size - 1)
      + given.sum(project => count_below(known, projects, project.id))
      - given.sum(project => count_above(known, projects, project.id))

  if given.size > 0 { points_add_up(known, projects, given[..given.size - 1]) }
}
