import random

// Answers every question as someone would who likes the projects in the order of `taste`.
fn interview(projects: [Int], taste: [Int], take answers: List<Answer> = []) -> List<Answer> {
  while next_question(Preferences(answers), projects) is some((first, second)) {
    [winner, loser] = taste.filter(id => id == first or id == second) else panic("both are listed")
    answers.push(Answer { winner, loser })
  }

  answers
}

test "ten projects are ranked as the person likes them, in at most 25 questions" (seed: u32) {
  projects = List.filled_by(10, id => Int(id))
  var taste = copy projects, generator = random.new(seed)
  generator.shuffle(edit taste)
  answers = interview(projects, taste)
  known = Preferences(answers)
  expect answers.size <= 25 and known.is_consistent()
  for place in 1..10 { expect known.prefers(taste[place - 1], taste[place]) }
}

test "a project that's added to seven ranked ones takes three more questions" {
  earlier = interview([1, 2, 3, 4, 5, 6, 7], [4, 2, 7, 1, 6, 3, 5])
  var taste: List<Int> = [4, 2, 7, 1, 6, 3, 5]
  taste.insert(each(0..=7), 8)
  expect interview([1, 2, 3, 4, 5, 6, 7, 8], taste, answers: earlier).size == earlier.size + 3
}

test "a chain of answers still counts when its middle project has gone" {
  expect next_question(preferences.from_pairs([(1, 2), (2, 3)]), [1, 3]) is none
}

test "there's nothing to ask about one project, or none" {
  expect next_question(Preferences([]), []) is none
  expect next_question(Preferences([]), [7]) is none
}
