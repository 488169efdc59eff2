fn proposed(checks: [(Int, F64)], left: i128) -> List<Int> {
  propose(
    [],
    List.filled_by(checks.size, at => Candidate {
      at,
      micros: checks[at].0,
      risk: checks[at].1,
      failed_in: [],
    }),
    left,
  )
}

test "two quick checks beat a slow one that's a little riskier" {
  expect proposed([(100, 0.4), (50, 0.25), (50, 0.3)], 100) == [2, 1]
}

test "a quick check doesn't shut out a slow one that's far riskier" {
  expect proposed([(1, 0.02), (100, 0.9)], 100) == [1]
}

test "a check that takes no time is always worth proposing" {
  expect proposed([(1, 0.9), (0, 0.01)], 0) == [1]
}

test "a faint risk isn't proposed" { expect proposed([(1, 0.001)], 100).is_empty() }

fn failing(at: Size, risk: F64, failed_in: [Size]) -> Candidate {
  Candidate { at, micros: 10, risk, failed_in }
}

const these: List<Size> = [1, 2, 3, 4]
const those: List<Size> = [5, 6, 7, 8]

test "of two checks that always fail together, the second waits behind one that adds something" {
  optional = [failing(0, 0.8, these), failing(1, 0.8, these), failing(2, 0.3, those)]
  expect propose([], optional, 20) == [0, 2]
  expect propose([], optional, 30) == [0, 2, 1]
}

test "a mandatory check stands in for those that fail with it" {
  optional = [failing(1, 0.8, these), failing(2, 0.3, those)]
  expect propose([failing(0, 0.8, these)], optional, 10) == [2]
}

test "a check doesn't stand in for another if this change is unlikely to break it" {
  optional = [failing(1, 0.8, these), failing(2, 0.3, those)]
  expect propose([failing(0, 0.02, these)], optional, 10) == [1]
}

test "a check that doesn't fit doesn't stand in for another" {
  long = Candidate { at: 0, micros: 11, risk: 1.0, failed_in: these }
  expect propose([], [long, failing(1, 0.8, these), failing(2, 0.3, those)], 10) == [1]
}
