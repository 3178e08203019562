// Everything that follows from one person's answers.
import ../share/job_list { Job, Title }
import ../share/money { Money }

// A project's name and its own cost.
pub data Terms { title: Title, cost: Money }

pub fn Terms.new(project: Job) -> Terms { Terms { title: project.title, cost: project.cost } }

// The ids of two projects, of which the person would rather have the first, and the terms that they
// were shown for each or have since accepted. The first release saved no terms.
pub data Answer { winner: Int, loser: Int, winner_terms: Terms? = none, loser_terms: Terms? = none }

pub fn Answer.new(winner: Job, loser: Job) -> Answer {
  Answer {
    winner: winner.id,
    loser: loser.id,
    winner_terms: Terms(winner),
    loser_terms: Terms(loser),
  }
}

pub fn Answer.terms_of(self, project: Int) -> Terms? {
  // The code that finds changes shares this with its claims, so it has its own.
  claim if project == @winner { result == @winner_terms }
  claim if project == @loser and @loser != @winner { result == @loser_terms }
  claim if project != @winner and project != @loser { result is none }

  if project == @winner { @winner_terms } else if project == @loser { @loser_terms } else { none }
}

// The same answer, with new terms for one project if it's about that.
pub fn Answer.accepting(self, project: Int, terms: Terms) -> Answer {
  claim result.winner == @winner and result.loser == @loser
  claim every id: Int {
    result.terms_of(id)
      == if id == project and (id == @winner or id == @loser) { some(terms) } else { @terms_of(id) }
  }

  if project == @winner { return Answer { ..self, winner_terms: terms } }
  if project == @loser { return Answer { ..self, loser_terms: terms } }
  self
}

// Each pair is a project, and one that the person likes less.
pub type Preferences { pairs: Set<(Int, Int)> = Set() }
  claim every upper in @pairs {
    every lower in @pairs {
      if upper.1 == lower.0 { @pairs.has((upper.0, lower.1)) }
    }
  }

pub fn Preferences.new(answers: [Answer]) -> Preferences {
  claim every answer in answers { result.prefers(answer.winner, answer.loser) }

  // Nothing is made up, since any scores that fit the answers fit all of the preferences too.
  claim every scores: Map<Int, Int> {
    if every answer in answers { outscores(scores, answer.winner, answer.loser) } {
      result.fits(scores)
    }
  }

  claim result.is_just(answers)

  var preferences = Preferences {}
  for answer in answers { preferences.add(answer) }
  preferences
}

pub fn Preferences.prefers(self, first: Int, second: Int) -> Bool { @pairs.has((first, second)) }

pub fn Preferences.has_settled(self, first: Int, second: Int) -> Bool {
  // The questions and their claims both call this, so only this would notice a mistake in it.
  claim result == (first == second or @pairs.has((first, second)) or @pairs.has((second, first)))

  first == second or @prefers(first, second) or @prefers(second, first)
}

// Answers that go round in a circle put a project above itself.
pub fn Preferences.is_consistent(self) -> Bool {
  claim result == every pair in @pairs { not @pairs.has((pair.1, pair.0)) }

  @pairs.all(pair => pair.0 != pair.1)
}

// The winner and all that's above it go above the loser and all that's below it.
fn Preferences.add(edit self, answer: Answer) {
  claim every upper: Int {
    every lower: Int {
      @prefers(upper, lower)
        == (old @prefers(upper, lower)
          or (old @is_at_least(upper, answer.winner) and old @is_at_least(answer.loser, lower)))
    }
  }

  pairs = all_pairs(@at_or_above(answer.winner), @at_or_below(answer.loser))
  @pairs.add_all(pairs)
}

fn Preferences.at_or_above(self, project: Int) -> Set<Int> {
  claim every other: Int { result.has(other) == @is_at_least(other, project) }

  var found = Set.of([project])
  for (upper, lower) in @pairs {
    invariant every other: Int {
      found.has(other)
        == (other == project or (@prefers(other, project) and not _rest.has((other, project))))
    }

    if lower == project { found.add(upper) }
  }

  found
}

fn Preferences.at_or_below(self, project: Int) -> Set<Int> {
  claim every other: Int { result.has(other) == @is_at_least(project, other) }

  var found = Set.of([project])
  for (upper, lower) in @pairs {
    invariant every other: Int {
      found.has(other)
        == (other == project or (@prefers(project, other) and not _rest.has((project, other))))
    }

    if upper == project { found.add(lower) }
  }

  found
}

fn all_pairs(uppers: Set<Int>, lowers: Set<Int>) -> Set<(Int, Int)> {
  claim every pair: (Int, Int) {
    result.has(pair) == (uppers.has(pair.0) and lowers.has(pair.1))
  }

  var pairs = Set<(Int, Int)>()
  for upper in uppers {
    invariant every pair in pairs { uppers.has(pair.0) and lowers.has(pair.1) }

    pairs.extend(lowers.map(lower => (upper, lower)))
  }

  pairs
}

spec fn Preferences.is_at_least(self, first: Int, second: Int) -> Bool {
  first == second or @prefers(first, second)
}

spec fn outscores(scores: Map<Int, Int>, first: Int, second: Int) -> Bool {
  (scores.get(first) else 0) > (scores.get(second) else 0)
}

spec fn Preferences.fits(self, scores: Map<Int, Int>) -> Bool {
  every pair in @pairs { outscores(scores, pair.0, pair.1) }
}

spec fn Preferences.is_just(self, answers: [Answer]) -> Bool {
  every pair: (Int, Int) { @pairs.has(pair) == implies(answers, pair.0, pair.1) }
}

// Whether a chain of answers leads down from `upper` to `lower`, without the latest or through it.
spec fn implies(answers: [Answer], upper: Int, lower: Int) -> Bool {
  latest = answers.last() else return false
  earlier = answers[..answers.size - 1]
  implies(earlier, upper, lower)
    or ((upper == latest.winner or implies(earlier, upper, latest.winner))
      and (latest.loser == lower or implies(earlier, latest.loser, lower)))
}

// One more answer makes a contradiction just if the others imply its opposite.
pub proof fn one_more_answer_agrees(earlier: List<Answer>, answer: Answer, answers: List<Answer>) {
  require answers == earlier + [answer] and answer.winner != answer.loser
  claim if Preferences(earlier).is_consistent() {
    Preferences(answers).is_consistent()
      == not Preferences(earlier).prefers(answer.loser, answer.winner)
  }

  prove answers[..answers.size - 1] == earlier
}

// Taking answers back never makes a contradiction, and nor does changing their terms.
pub proof fn fewer_answers_agree(answers: List<Answer>, kept: List<Answer>) {
  require every answer in kept {
    any given in answers {
      given.winner == answer.winner and given.loser == answer.loser
    }
  }

  claim if Preferences(answers).is_consistent() { Preferences(kept).is_consistent() }

  knows_what_is_implied(Preferences(answers), kept)
}

proof fn knows_what_is_implied(known: Preferences, answers: [Answer]) {
  require every answer in answers { known.prefers(answer.winner, answer.loser) }
  claim every pair: (Int, Int) {
    if implies(answers, pair.0, pair.1) { known.pairs.has(pair) }
  }

  if answers.size > 0 { knows_what_is_implied(known, answers[..answers.size - 1]) }
}
