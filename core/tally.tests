test "a failure fades to about a third over 300 runs" {
  var tally = Tally()
  for _ in 0..10 { tally.add(true) }
  for _ in 0..300 { tally.add(false) }
  expect 3.4 < tally.failures() < 3.7
}

test "runs that aren't counted leave about 30 results, at the same rate" {
  var tally = Tally()
  for at in 0..1000 { tally.add(at % 2 == 0) }
  for _ in 0..5000 { tally.fade() }
  expect 29.8 < tally.runs() <= 30.0 and 14.7 < tally.failures() < 15.0
}
