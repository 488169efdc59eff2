fn full_runs_in(block: Size, size: Count) -> List<Int> {
  List.filled_by(size, at => at).filter(at => is_full_run_due(block * size + at, size))
}

test "each block has exactly one full run" {
  expect full_runs_in(each(0..30), each(1, 2, 7, 20)).size == 1
}

test "full runs land on every place in a block" {
  expect Set.of(List.filled_by(100, block => full_runs_in(block, 7)[0])).size == 7
}

expect not is_full_run_due(0, none)
