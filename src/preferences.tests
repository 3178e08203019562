pub fn from_pairs(pairs: [(Int, Int)]) -> Preferences {
  Preferences(pairs.map(((winner, loser)) => Answer { winner, loser }))
}

test "an answer that joins two chains settles all of one against all of the other" {
  known = from_pairs([(1, 2), (3, 4), (5, 4), (2, 3)])
  expect known.prefers(1, 4) and known.prefers(1, 3) and known.prefers(2, 4)
  expect not known.prefers(4, 1) and not known.has_settled(1, 5) and not known.has_settled(3, 5)
  expect known.is_consistent()
}

test "answers that go round in a circle aren't consistent" {
  expect not from_pairs([(1, 2), (2, 3), (3, 1)]).is_consistent()
  expect not from_pairs([(1, 1)]).is_consistent()
  expect from_pairs([]).is_consistent()
}
