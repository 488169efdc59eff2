import random

// Checks that take up to 5 microseconds, of which each may need any that's earlier in a shuffle.
fn drawn_entries(edit rng: random.Rng, count: Size) -> List<Entry> {
  var names = List.filled_by(count, at => "{at}")
  var entries = List.filled_by(count, at => Entry {
    name: names[at],
    duration: 1us * rng.below(6),
    decision: :skipped,
    needs: names[..at].filter(_ => rng.below(4) == 0),
  })

  rng.shuffle(edit entries)
  entries
}

// The check and all that it needs, less those that are in, by a plain search.
fn brought_by(entries: [Entry], included: Set<Text>, name: Str) -> Set<Text> {
  if included.has(name) { return Set() }
  var found = Set<Text>()
  found.add(name)
  entry = entries.first_where(other => other.name == name) else panic("it's one of them")
  for need in entry.needs { found.add_all(brought_by(entries, included, need)) }
  found
}

test "a check is brought in exactly if it fits with its needs, whatever was tried before" {
  var rng = random.new(each(0..500))
  entries = drawn_entries(edit rng, 12)
  needs = Needs.of_plan(entries)
  var left = rng.below(30) - 1, included = Set<Text>()
  var selection = Selection(entries, needs, left)
  for _ in 0..20 {
    selection.weigh(List.filled_by(rng.below(3), _ => rng.below(12)))
    at = rng.below(12)
    brought = brought_by(entries, included, entries[at].name)
    cost = entries.sum(entry => if brought.has(entry.name) { entry.duration.micros() } else { 0 })
    _ = selection.bring(at)
    if cost <= left {
      left -= cost
      included.add_all(brought)
    }

    names = selection.positions.map(position => entries[position].name)
    expect names.sorted() == included.keys().sorted()
    for step, position in selection.positions {
      expect entries[position].needs.all(need => names[..step].has(need))
    }
  }
}
