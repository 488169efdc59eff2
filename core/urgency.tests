import random

fn entry(name: Str, needs: List<Text> = [], duration: Duration = 1s) -> Entry {
  Entry { name, duration, decision: :chosen, needs }
}

test "unknown risks come first, then risk per second, and the earliest given among equals" {
  entries = [entry("safe"), entry("slow", duration: 4s), entry("a"), entry("new"), entry("b")]
  expect most_urgent_first(entries, [0.0, 0.5, 0.25, none, 0.25])
    == ["new", "a", "b", "slow", "safe"]
  expect most_urgent_first(entries, [0.0, 1.0, 0.25, none, none])
    == ["new", "b", "slow", "a", "safe"]
  expect most_urgent_first([], []).is_empty()
}

test "no time at all counts as just one microsecond" {
  entries = [entry("a", duration: 1us), entry("b", duration: 0s), entry("c", duration: 1us)]
  expect most_urgent_first(entries, [0.5, 0.5, 0.5]) == ["a", "b", "c"]
  expect most_urgent_first(entries, [0.0, 0.0, 0.5]) == ["c", "a", "b"]
  expect most_urgent_first(entries, [0.5, 1.0, none]) == ["c", "b", "a"]
}

test "an urgent check brings its needs forward, however long or safe they are" {
  entries = [entry("docs"), entry("unit", ["build"]), entry("build", duration: 1h)]
  expect most_urgent_first(entries, [0.4, 0.5, 0.0]) == ["build", "unit", "docs"]
}

test "what an urgent check needs goes in order by the same rule" {
  entries = [entry("e2e", ["x", "y"]), entry("x"), entry("y", ["z"]), entry("z")]
  expect most_urgent_first(entries, [0.9, 0.2, 0.1, 0.3]) == ["z", "x", "y", "e2e"]
}

test "a skipped check brings nothing forward" {
  entries = [
    entry("docs"),
    Entry { ..entry("unit", ["build"]), decision: :skipped },
    entry("build"),
  ]
  expect most_urgent_first(entries, [0.1, 0.9, 0.0]) == ["docs", "build"]
}

// Every way to carry on from this start, with each check after its needs.
fn all_orders(entries: [Entry], start: List<Text>) -> List<List<Text>> {
  if start.size == entries.size { return [start] }
  entries
    .filter(next => not start.has(next.name) and next.needs.all(need => start.has(need)))
    .flat_map(next => all_orders(entries, start + [next.name]))
}

test "of all possible orders, it's the one with the most urgent earliest, then the next" {
  var rng = random.new(each(0..300))
  var names: List<Text> = ["a", "b", "c", "d", "e", "f"]
  rng.shuffle(edit names)
  var entries =
    List.filled_by(names.size, at => entry(names[at], names[..at].filter(_ => rng.below(3) == 0)))
  rng.shuffle(edit entries)
  risks = entries.map(_ => some(F64(rng.below(5)) / 4.0))

  by_urgency = List.filled_by(entries.size, at => at).sorted_by(at => (-(risks[at] else 0.0), at))
  best = all_orders(entries, [])
    .min_by(order => by_urgency.map(at => order.find(entries[at].name) else 0))
  expect most_urgent_first(entries, risks) == best
}
