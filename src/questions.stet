// Chooses what to ask someone next.
import ./preferences { Answer, Preferences }

// Returns the ids of two projects to compare, or none once the person's ranking is complete.
//
// This is a binary insertion sort that stops at the first comparison whose result isn't known. Each
// question halves the places where a project might go, so ten projects take at most 25.
pub fn next_question(known: Preferences, projects: [Int]) -> (Int, Int)? {
  claim match result {
    some((first, second)) =>
      projects.has(first) and projects.has(second) and not known.has_settled(first, second)
    none => every first in projects {
      every second in projects { known.has_settled(first, second) }
    }
  }

  var ranked = List<Int>()
  for at, project in projects {
    invariant every id in projects[..at] { ranked.has(id) }
    invariant every first in ranked {
      projects.has(first) and every second in ranked { known.has_settled(first, second) }
    }

    open = ranked.filter(other => not known.has_settled(project, other))
    if not open.is_empty() { return (project, open[open.size / 2]) }
    ranked.insert(ranked.count(other => known.prefers(other, project)), project)
  }

  none
}

// If someone has put each project in `chain` above the next, they aren't asked about its two ends.
pub proof fn nothing_implied_is_asked(answers: List<Answer>, projects: List<Int>, chain: [Int]) {
  require chain.size >= 2
  require every i in 1..chain.size {
    any answer in answers { answer.winner == chain[i - 1] and answer.loser == chain[i] }
  }

  claim Preferences(answers).has_settled(chain[0], chain[chain.size - 1])
  claim Preferences(answers).has_settled(chain[chain.size - 1], chain[0])

  spec asked = next_question(Preferences(answers), projects)
  claim asked != some((chain[0], chain[chain.size - 1]))
  claim asked != some((chain[chain.size - 1], chain[0]))

  prefers_along(Preferences(answers), chain, chain.size - 1)
}

proof fn prefers_along(known: Preferences, chain: [Int], last: Int) {
  require 1 <= last < chain.size
  require every i in 1..chain.size { known.prefers(chain[i - 1], chain[i]) }
  claim known.prefers(chain[0], chain[last])

  if last > 1 { prefers_along(known, chain, last - 1) }
}
