fn History.see(edit self, tags: [Text], outcome: Outcome, times: Int = 1, max_links: Size = 3) {
  for _ in 0..times { @learn(1, Set.of(tags), outcome, max_links) }
}

fn History.risk_of(self, tags: [Text]) -> F64 { @risk(Set.of(tags)) }

fn steady() -> History {
  var history = History()
  history.see([], :passed, 200)
  history
}

test "a link grows with failures, and fades once they stop" {
  var history = steady()
  history.see(["db"], :failed)
  expect 0.2 < history.risk_of(["db"]) < 0.4
  history.see(["db"], :failed, 30)
  expect history.risk_of(["db", "ui"]) > 0.8 and history.risk_of(["ui"]) < 0.01
  history.see(["db"], :passed, 400)
  expect history.risk_of(["db"]) < 0.01
}

test "a tag that was only there by chance loses its link" {
  var history = steady()
  history.see(["db", "docs"], :failed)
  history.see(["docs"], :passed, 20)
  expect history.risk_of(["docs"]) < history.risk_of(["db"]) / 5.0
}

test "a link to a rare tag outlasts any number of other changes" {
  var history = steady()
  history.see(["db"], :failed)
  history.see(["ui"], :passed, 5000)
  expect history.risk_of(["db"]) > 0.3
}

test "the weakest links make room for new ones" {
  var history = steady()
  history.see(["db"], :failed, 2)
  for tag in ["a", "b", "c"] { history.see([tag], :failed) }
  expect history.links.keys() == ["db", "b", "c"]
}

test "a very wide change adds no links, but counts toward those that exist" {
  var history = steady()
  history.see(["db"], :failed)
  history.see(["a", "b", "c", "db"], :failed)
  expect history.links.keys() == ["db"] and history.links["db"].failures() > 1.9
}

test "a risk is always from 0 to 1" (results: List<(Bool, Outcome)>) {
  var history = History()
  for (is_db, outcome) in results {
    history.see([if is_db { "db" } else { "ui" }], outcome)
    expect 0.0 <= history.risk_of(["db"]) <= 1.0
  }
}
