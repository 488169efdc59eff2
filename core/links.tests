fn tally(failures: Int, passes: Int) -> Tally {
  var counted = Tally()
  for at in 0..failures + passes { counted.add(at < failures) }
  counted
}

test "one failure in a check that never failed makes a strength of a third" {
  expect Link { with_tag: tally(1, 0), without_tag: tally(0, 100) }.strength() == 1.0 / 3.0
}

test "a link only counts failures that chance wouldn't explain" {
  // About 4 failures in 16 runs are expected, give or take 2.
  noise = tally(5, 14)
  expect Link { with_tag: tally(7, 9), without_tag: noise }.strength() == 0.0
  expect 0.04 < Link { with_tag: tally(9, 7), without_tag: noise }.strength() < 0.07
}

test "a link is a bystander only to one that's over twice as strong" {
  link = Link { with_tag: tally(1, 0), without_tag: Tally() }
  expect link.is_bystander(0.7) and not link.is_bystander(0.6)
}

test "a bystander takes the blame once its tag is followed by more failures than the other" {
  var link = Link { with_tag: tally(0, 18), without_tag: Tally() }
  for _ in 0..6 { link.add_with_tag(true, surest: 0.22) }
  expect link.with_tag == tally(0, 18)
  link.add_with_tag(true, surest: 0.22)
  expect link.with_tag.failures() == 1.0
}
