import ./checks { Decision }

fn filled(checks: [(Duration, Decision)], budget: Duration, preferences: [Int]) -> List<Decision> {
  var entries = List.filled_by(checks.size, at => Entry {
    name: "{at}",
    duration: checks[at].0,
    decision: checks[at].1,
  })

  fill(edit entries, Needs.of_plan(entries), budget, preferences)
  entries.map(entry => entry.decision)
}

test "a check that's too long doesn't hold up a shorter one behind it" {
  expect filled([(4s, :required), (2s, :skipped), (5s, :skipped), (4s, :skipped)], 10s, [3, 2, 1])
    == [:required, :chosen, :skipped, :chosen]
}

test "nothing is chosen once the mandatory checks overrun the budget" {
  expect filled([(11s, :new), (0s, :skipped)], 10s, [0, 1]) == [:new, :skipped]
}

test "a check that's proposed twice is paid for once" {
  expect filled([(5s, :skipped), (5s, :skipped)], 10s, [0, 0, 1]) == [:chosen, :chosen]
}

test "the longest durations add up without overflow" {
  longest = Duration.from_seconds(Int.max_value())
  entries = List.filled(20, Entry { name: "", duration: longest, decision: :required })
  expect time_left(entries, longest) == i128(longest.micros()) * -19
}

test "a check waits for its needs, whatever is preferred" {
  (budget, decision) = each((5s, Decision.skipped), (6s, Decision.chosen))
  var entries: List<Entry> = [
    Entry { name: "unit", duration: 1s, decision: :skipped, needs: ["build"] },
    Entry { name: "build", duration: 5s, decision: :skipped },
  ]

  fill(edit entries, Needs.of_plan(entries), budget, [0])
  expect entries.map(entry => entry.decision) == [decision, :chosen]
}
