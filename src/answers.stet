// A relative's own questions and answers. No export here takes a person's id.
import calls { Seen }
import server/backend { User }
import ../share/job_list { Job, is_required, unbooked, with_prerequisites }
import ./access
import ./changes { Change, are_the_changes, changes_since }
import ./preferences { Answer, Preferences, Terms }
import ./questions { next_question }
import ./state { Ballot, House, State }
import ./tally { Place, Progress }

// One side of a question, with all the unbooked work that would have to be done before it.
pub data Choice { project: Job, prerequisites: List<Job> }
pub data Question { left: Choice, right: Choice }
pub type Side = left | right

pub data Ranked { project: Job, place: Place }
pub data GivenAnswer { winner: Int, loser: Int, winner_title: Text, loser_title: Text }

pub data Interview {
  question: Question?,
  ranking: List<Ranked>,
  progress: Progress,
  answer_count: Int,
  latest: GivenAnswer?,
  changes: List<Change>,
  booked_count: Int,  // how many projects all of that leaves out, apart from the answers
}

export query mine(user: User, db: State, house_id: Text) -> Interview {
  claim succeeds
    == (db.standing(house_id, user.id) == :relative and db.saved_house(house_id) is not none)

  // The question is one that the relative's saved answers leave open, and there's always one while
  // any pair of unbooked projects is open.
  spec implied = Preferences(db.saved_answers(house_id, user.id))
  claim if succeeds and db.saved_house(house_id) is some(saved) {
    match result.question {
      some(asked) => asked.is_about(saved)
        and not implied.has_settled(asked.left.project.id, asked.right.project.id)
      none => every first in unbooked(saved.projects()) {
        every second in unbooked(saved.projects()) { implied.has_settled(first.id, second.id) }
      }
    }
  }

  claim if succeeds and db.saved_house(house_id) is some(saved) {
    is_permutation(result.ranking.map(ranked => ranked.project), unbooked(saved.projects()))
      and every ranked in result.ranking {
        tally.is_place(ranked.place, implied, unbooked(saved.projects()), ranked.project.id)
      }
  }

  claim if succeeds and db.saved_house(house_id) is some(saved) {
    are_the_changes(result.changes, db.saved_answers(house_id, user.id), unbooked(saved.projects()))
  }

  viewer = access.viewer(db, user, house_id, :answer)
  (house, answers) = (viewer.house(db), viewer.answers_of(db, viewer.id))
  (listed, known) = (house.projects(), Preferences(answers))
  projects = unbooked(listed)
  prove every project in projects { can_ask_about(house, project.id) }
  pair = next_question(known, projects.map(project => project.id))
  Interview {
    question: if pair is some((left, right)) { question_about(house, left, right) } else { none },
    ranking: tally.rank_unbooked([known], listed)
      .map(score => Ranked { project: score.project, place: score.places[0] }),
    progress: tally.progress(known, projects),
    answer_count: answers.size,
    latest: answers.last().map(answer => GivenAnswer {
      winner: answer.winner,
      loser: answer.loser,
      winner_title: house.job(answer.winner)?.title else "a removed job",
      loser_title: house.job(answer.loser)?.title else "a removed job",
    }),
    changes: changes_since(answers, projects),
    booked_count: listed.size - projects.size,
  }
}

export mutation choose(
  user: User,
  edit db: State,
  house_id: Text,
  seen: Seen<Question>,
  side: Side,
) {
  spec given = answer_to(seen.value, side)
  spec earlier = (old db).saved_answers(house_id, user.id)

  // What's saved is the side that they picked, with the names and costs that they saw, unless that
  // follows from their other answers.
  claim if succeeds {
    db.saved_answers(house_id, user.id)
      == if Preferences(earlier).prefers(given.winner, given.loser) {
        earlier
      } else {
        earlier + [given]
      }
  }

  // It's refused only if they aren't a relative, a job has changed or been booked, or it
  // contradicts them.
  claim succeeds
    == ((old db).standing(house_id, user.id) == :relative
      and (old db).saved_house(house_id) is some(saved)
      and question_about(saved, seen.value.left.project.id, seen.value.right.project.id)
        == seen.value
      and not Preferences(earlier).prefers(given.loser, given.winner))

  viewer = access.viewer(db, user, house_id, :answer)
  (left, right) = (seen.value.left.project.id, seen.value.right.project.id)
  question = question_about(viewer.house(db), left, right)
    else fail calls.invalid("The builder has changed the list, so that question no longer applies.")
  seen.check_unchanged(
    question,
    message: "The builder has just changed one of these jobs. Have another look.",
  )

  (first, second) = (question.left.project, question.right.project)
  answer = if side == :left { Answer(first, second) } else { Answer(second, first) }
  var answers = viewer.answers_of(db, viewer.id)
  if Preferences(answers).prefers(answer.winner, answer.loser) { return }
  spec so_far = answers
  answers.push(answer)
  proof preferences.one_more_answer_agrees(so_far, given, answers)
  save(edit db, viewer, answers)
}

spec fn answer_to(question: Question, side: Side) -> Answer {
  (winner, loser) = match side {
    :left => (question.left.project, question.right.project)
    :right => (question.right.project, question.left.project)
  }

  Answer {
    winner: winner.id,
    loser: loser.id,
    winner_terms: Terms { title: winner.title, cost: winner.cost },
    loser_terms: Terms { title: loser.title, cost: loser.cost },
  }
}

// Lets the relative's answers about a project stand for the name and cost that they've been shown.
export mutation keep(user: User, edit db: State, house_id: Text, project: Int, seen: Seen<Terms>) {
  claim succeeds
    == ((old db).standing(house_id, user.id) == :relative
      and (old db).saved_house(house_id) is some(saved)
      and any job in saved.jobs {
        job.id == project
          and job.kind == :project
          and job.title == seen.value.title
          and job.cost == seen.value.cost
      })

  claim if succeeds {
    db.saved_answers(house_id, user.id) == (old db).saved_answers(house_id, user.id)
      .map(given => given.accepting(project, seen.value))
  }

  viewer = access.viewer(db, user, house_id, :answer)
  listed = viewer.house(db).projects().first_where(job => job.id == project)
    else fail calls.invalid("That project is no longer on the list.")
  seen.check_unchanged(
    Terms(listed),
    message: "The builder has just changed this project again. Have another look.",
  )

  kept = viewer.answers_of(db, viewer.id).map(given => given.accepting(project, seen.value))
  proof preferences.fewer_answers_agree(viewer.answers_of(db, viewer.id), kept)
  save(edit db, viewer, kept)
}

export mutation take_back(user: User, edit db: State, house_id: Text, winner: Int, loser: Int) {
  claim succeeds == ((old db).standing(house_id, user.id) == :relative)
  claim if succeeds {
    db.saved_answers(house_id, user.id) == (old db).saved_answers(house_id, user.id)
      .filter(kept => kept.winner != winner or kept.loser != loser)
  }

  forget(edit db, user, house_id, given => given.winner == winner and given.loser == loser)
}

// Takes back every answer about one project, so that the relative is asked about it afresh.
export mutation rethink(user: User, edit db: State, house_id: Text, project: Int) {
  claim succeeds == ((old db).standing(house_id, user.id) == :relative)
  claim if succeeds {
    db.saved_answers(house_id, user.id) == (old db).saved_answers(house_id, user.id)
      .filter(kept => kept.winner != project and kept.loser != project)
  }

  forget(edit db, user, house_id, given => given.winner == project or given.loser == project)
}

export mutation start_over(user: User, edit db: State, house_id: Text) {
  claim succeeds == ((old db).standing(house_id, user.id) == :relative)
  claim if succeeds { db.saved_answers(house_id, user.id).is_empty() }

  forget(edit db, user, house_id, _ => true)
}

fn forget(edit db: State, user: User, house_id: Str, is_taken_back: fn(Answer) -> Bool) {
  claim succeeds == ((old db).standing(house_id, user.id) == :relative)
  claim if succeeds {
    db.saved_answers(house_id, user.id)
      == (old db).saved_answers(house_id, user.id).filter(given => not is_taken_back(given))
  }

  viewer = access.viewer(db, user, house_id, :answer)
  answers = viewer.answers_of(db, viewer.id)
  kept = answers.filter(given => not is_taken_back(given))
  proof preferences.fewer_answers_agree(answers, kept)
  save(edit db, viewer, kept)
}

fn save(edit db: State, viewer: access.Viewer, take answers: List<Answer>) {
  claim succeeds == Preferences(old answers).is_consistent()
  claim if succeeds {
    db.saved_answers(viewer.house_id(), viewer.id) == old answers
  }

  ballot = Ballot.of(answers)
    else fail calls.invalid("Your other answers already put these two the other way round.")
  db.save_ballot(viewer.house_id(), viewer.id, ballot)
}

// Whether this compares two of the house's unbooked projects, as they now are.
spec fn Question.is_about(self, house: House) -> Bool {
  @left.project.id != @right.project.id and @left.is_in(house) and @right.is_in(house)
}

spec fn Choice.is_in(self, house: House) -> Bool {
  opaque

  house.jobs.has(@project)
    and @project.kind == :project
    and not @project.is_booked()
    and every job: Job {
      @prerequisites.has(job)
        == (house.jobs.has(job)
          and job.id != @project.id
          and not job.is_booked()
          and is_required(house.jobs, job.id, @project.id))
    }
}

spec fn can_ask_about(house: House, id: Int) -> Bool {
  any job in house.jobs {
    job.id == id and job.kind == :project and not job.is_booked()
  }
}

fn question_about(house: House, left: Int, right: Int) -> Question? {
  claim match result {
    some(asked) =>
      asked.is_about(house) and asked.left.project.id == left and asked.right.project.id == right
    none => left == right or not can_ask_about(house, left) or not can_ask_about(house, right)
  }

  if left == right { return none }
  Question { left: try choice(house, left), right: try choice(house, right) }
}

fn choice(house: House, id: Int) -> Choice? {
  claim match result {
    some(found) => found.project.id == id and found.is_in(house)
    none => not can_ask_about(house, id)
  }

  project = try house.job(id)
  if project.kind != :project or project.is_booked() { return none }
  needed = with_prerequisites(house.jobs, id)
  Choice {
    project,
    prerequisites: house.jobs.filter(
      job => job.id != id and needed.has(job.id) and not job.is_booked()
    ),
  }
}
