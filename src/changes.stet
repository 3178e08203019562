// Finds the projects whose name or cost isn't what someone was shown when they answered.
import ../share/job_list { Job }
import ./preferences { Answer, Terms }

pub data Change { key project: Int, was: Terms, now: Terms }

pub fn changes_since(answers: [Answer], projects: [Job]) -> List<Change> {
  claim are_the_changes(result, answers, projects)

  projects.filter_map(project => change_to(project, answers))
}

// Whether `changes` has each project that differs from what any answer was given for, and no other.
pub spec fn are_the_changes(changes: [Change], answers: [Answer], projects: [Job]) -> Bool {
  (every change in changes {
    any project in projects { change.describes(project, answers) }
  })
    and every project in projects {
      changes.any(change => change.project == project.id)
        or every answer in answers { not is_outdated(answer, project) }
    }
}

// Whether this gives the project's terms today, and those of the oldest answer that had others.
spec fn Change.describes(self, project: Job, answers: [Answer]) -> Bool {
  @project == project.id
    and @now.title == project.title
    and @now.cost == project.cost
    and any at, answer in answers {
      is_outdated(answer, project)
        and answer.terms_of(project.id) == @was
        and every earlier in 0..at { not is_outdated(answers[earlier], project) }
    }
}

pub spec fn is_outdated(answer: Answer, project: Job) -> Bool {
  answer.terms_of(project.id) is some(shown)
    and (shown.title != project.title or shown.cost != project.cost)
}

fn change_to(project: Job, answers: [Answer]) -> Change? {
  claim match result {
    some(change) => change.describes(project, answers)
    none => every answer in answers { not is_outdated(answer, project) }
  }

  now = Terms(project)
  for answer in answers {
    was = answer.terms_of(project.id) else continue
    if was != now { return Change { project: project.id, was, now } }
  }

  none
}
