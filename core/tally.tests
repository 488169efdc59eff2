test "a failure fades to about a third over 300 runs" {
  var tally = Tally()
  for _ in 0..10 { tally.add(true) }
  for _ in 0..300 { tally.add(false) }
  expect 3.4 < tally.failures() < 3.7
}
