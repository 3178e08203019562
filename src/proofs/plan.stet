// What ../plan.stet keeps true as it takes a poll.
part of plan

// Whether `voters` has just those of `people` who are relatives and have answered, each once and
// with their own changes, and `tastes` has what follows from each one's answers.
spec fn has_counted(
  db: State,
  house_id: Str,
  projects: [Job],
  people: [access.Person],
  voters: [Relative],
  tastes: [Preferences],
) -> Bool {
  voters.all_distinct(voter => voter.id)
    and (every voter in voters {
      any person in people { person.id == voter.id and person.standing == :relative }
    })
    and (every known in tastes { tally.has_answered(known, projects) })
    and (every person in people {
      if person.standing == :relative
          and tally.has_answered(Preferences(db.saved_answers(house_id, person.id)), projects) {
        voters.any(voter => voter.id == person.id)
      }
    })
    and tastes.size == voters.size
    and (every i, voter in voters {
      identical(tastes[i], Preferences(db.saved_answers(house_id, voter.id)))
    })
    and every voter in voters {
      are_the_changes(voter.changes, db.saved_answers(house_id, voter.id), projects)
    }
}
