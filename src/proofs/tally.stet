// The lemmas behind the claims in ../tally.stet.
part of tally

// ## For `points_from`

proof fn shares_add_up(known: Preferences, projects: [Job], id: Int) {
  claim if known.is_consistent() {
    projects.sum(other => share_of_pair(known, id, other.id))
      == projects.size
        - projects.count(other => other.id == id)
        + count_below(known, projects, id)
        - count_above(known, projects, id)
  }

  if projects.size > 0 { shares_add_up(known, projects[..projects.size - 1], id) }
}

// ## For `rank_unbooked`

proof fn leaves_out_the_booked(ranking: [Score], shown: [Score], projects: [Job]) {
  spec kept = ranking.filter(score => not score.project.is_booked())

  require is_permutation(ranking.map(score => score.project), projects)
  require shown.size == kept.size
    and every at, score in shown { identical(score.project, kept[at].project) }

  claim is_permutation(
    shown.map(score => score.project),
    projects.filter(job => job.booking is none),
  )
  claim shown.map(score => score.project.id) == wishes_in(ranking)

  prove identical(shown.map(score => score.project), kept.map(score => score.project))
  filters_either_way(ranking)
}

proof fn filters_either_way(ranking: [Score]) {
  claim identical(
    ranking.filter(score => not score.project.is_booked()).map(score => score.project),
    ranking.map(score => score.project).filter(job => job.booking is none),
  )

  if ranking.size > 0 { filters_either_way(ranking[..ranking.size - 1]) }
}

// ## For the arguments that compare two rankings

internal proof fn ranks_each_once(voters: List<Preferences>, projects: List<Job>) {
  require projects.all_distinct(project => project.id)
  claim is_ranked(rank(voters, projects))

  prove rank(voters, projects).map(score => score.project).all_distinct(project => project.id)
}

internal spec fn is_ranked(scores: [Score]) -> Bool {
  every at, score in scores {
    every above in 0..at {
      goes_before(scores[above], score) and scores[above].project.id != score.project.id
    }
  }
}
