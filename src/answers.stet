// A relative's own questions and answers. No export here takes a person's id.
import calls { Seen }
import server/backend { User }
import ../share/job_list { Job, with_prerequisites }
import ./access
import ./preferences { Answer, Preferences }
import ./questions { next_question }
import ./state { Ballot, House, State }
import ./tally { Place, Progress }

// One side of a question, with everything that would have to be done before it.
pub data Choice { project: Job, prerequisites: List<Job> }
pub data Question { left: Choice, right: Choice }
pub type Side = left | right

pub data Ranked { project: Job, place: Place }
pub data GivenAnswer { winner: Int, loser: Int, winner_title: Text, loser_title: Text }

pub data Interview {
  question: Question?,
  ranking: List<Ranked>,
  progress: Progress,
  answer_count: Int,
  latest: GivenAnswer?,
}

export query mine(user: User, db: State, house_id: Text) -> Interview {
  viewer = access.viewer(db, user, house_id, :answer)
  (house, answers) = (viewer.house(db), viewer.answers_of(db, viewer.id))
  (projects, known) = (house.projects(), Preferences(answers))
  pair = next_question(known, projects.map(project => project.id))
  Interview {
    question: if pair is some((left, right)) { question_about(house, left, right) } else { none },
    ranking: tally.rank([known], projects)
      .map(score => Ranked { project: score.project, place: score.places[0] }),
    progress: tally.progress(known, projects),
    answer_count: answers.size,
    latest: answers.last().map(answer => GivenAnswer {
      winner: answer.winner,
      loser: answer.loser,
      winner_title: house.job(answer.winner)?.title else "a removed job",
      loser_title: house.job(answer.loser)?.title else "a removed job",
    }),
  }
}

export mutation choose(
  user: User,
  edit db: State,
  house_id: Text,
  seen: Seen<Question>,
  side: Side,
) {
  viewer = access.viewer(db, user, house_id, :answer)
  (left, right) = (seen.value.left.project.id, seen.value.right.project.id)
  question = question_about(viewer.house(db), left, right)
    else fail calls.invalid("The builder has changed the list, so that question no longer applies.")
  seen.check_unchanged(
    question,
    message: "The builder has just changed one of these jobs. Have another look.",
  )

  (winner, loser) = if side == :left { (left, right) } else { (right, left) }
  var answers = viewer.answers_of(db, viewer.id)
  if Preferences(answers).prefers(winner, loser) { return }
  answers.push(Answer { winner, loser })
  save(edit db, viewer, answers)
}

export mutation take_back(user: User, edit db: State, house_id: Text, winner: Int, loser: Int) {
  forget(edit db, user, house_id, given => given == Answer { winner, loser })
}

// Takes back every answer about one project, so that the relative is asked about it afresh.
export mutation rethink(user: User, edit db: State, house_id: Text, project: Int) {
  forget(edit db, user, house_id, given => given.winner == project or given.loser == project)
}

export mutation start_over(user: User, edit db: State, house_id: Text) {
  forget(edit db, user, house_id, _ => true)
}

fn forget(edit db: State, user: User, house_id: Str, is_taken_back: fn(Answer) -> Bool) {
  viewer = access.viewer(db, user, house_id, :answer)
  kept = viewer.answers_of(db, viewer.id).filter(given => not is_taken_back(given))
  save(edit db, viewer, kept)
}

fn save(edit db: State, viewer: access.Viewer, take answers: List<Answer>) {
  ballot = Ballot.of(answers)
    else fail calls.invalid("Your other answers already put these two the other way round.")
  db.save_ballot(viewer.house_id(), viewer.id, ballot)
}

fn question_about(house: House, left: Int, right: Int) -> Question? {
  if left == right { return none }
  Question { left: try choice(house, left), right: try choice(house, right) }
}

fn choice(house: House, id: Int) -> Choice? {
  project = try house.job(id)
  if project.kind != :project { return none }
  needed = with_prerequisites(house.jobs, id)
  Choice { project, prerequisites: house.jobs.filter(job => job.id != id and needed.has(job.id)) }
}
