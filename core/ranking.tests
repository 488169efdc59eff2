fn proposed(checks: [(Int, F64)], left: i128) -> List<Int> {
  propose(
    List.filled_by(checks.size, at => Candidate { at, micros: checks[at].0, risk: checks[at].1 }),
    left,
  )
}

test "two quick checks beat a slow one that's a little riskier" {
  expect proposed([(100, 0.4), (50, 0.25), (50, 0.3)], 100) == [2, 1]
}

test "a quick check doesn't shut out a slow one that's far riskier" {
  expect proposed([(1, 0.02), (100, 0.9)], 100) == [1]
}

test "a check that takes no time is always worth proposing" {
  expect proposed([(1, 0.9), (0, 0.01)], 0) == [1]
}

test "a faint risk isn't proposed" { expect proposed([(1, 0.001)], 100).is_empty() }
