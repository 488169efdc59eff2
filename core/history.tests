import random

// Each change is taken to be like the one before it.
fn History.see(edit self, tags: [Text], outcome: Outcome, times: Int = 1, max_links: Size = 3) {
  for _ in 0..times {
    @learn(@last_plan + 1, Set.of(tags), Set.of(tags), outcome, max_links)
  }
}

fn History.risk_of(self, tags: [Text]) -> F64 { @risk(Set.of(tags)) }

fn steady() -> History {
  var history = History()
  history.see([], :passed, 200)
  history
}

test "a link grows with failures, and fades once they stop" {
  var history = steady()
  history.see(["db"], :failed)
  expect 0.2 < history.risk_of(["db"]) < 0.4
  history.see(["db"], :failed, 30)
  expect history.risk_of(["db", "ui"]) > 0.8 and history.risk_of(["ui"]) < 0.01
  history.see(["db"], :passed, 1200)
  expect history.risk_of(["db"]) < 0.01
}

test "a tag that was only there by chance loses its link" {
  var history = steady()
  history.see(["db", "docs"], :failed)
  history.see(["docs"], :passed, 20)
  expect history.risk_of(["docs"]) < history.risk_of(["db"]) / 5.0
}

test "a link to a rare tag outlasts any number of other changes" {
  var history = steady()
  history.see(["db"], :failed)
  history.see(["ui"], :passed, 5000)
  expect history.risk_of(["db"]) > 0.3
}

test "the links with the fewest failures make room for new ones" {
  var history = steady()
  history.see(["db"], :failed, 2)
  for tag in ["a", "b", "c"] { history.see([tag], :failed) }
  expect history.links.keys() == ["db", "b", "c"]
}

test "a very wide change adds no links, but counts toward those that exist" {
  var history = steady()
  history.see(["db"], :failed)
  history.see(["a", "b", "c", "db"], :failed)
  expect history.links.keys() == ["db"] and history.links["db"].with_tag.failures() > 1.9
}

test "a risk is always from 0 to 1" (results: List<(Bool, Outcome)>) {
  var history = History()
  for (is_db, outcome) in results {
    history.see([if is_db { "db" } else { "ui" }], outcome)
    expect 0.0 <= history.risk_of(["db"]) <= 1.0
  }
}

// Makes 600 changes, each to one of `tag_count` tags. The check fails at one percentage after the
// tag "0", and at another after the rest.
fn History.live(edit self, seed: Int, tag_count: Int, after_zero: Int, after_others: Int) {
  var rng = random.new(seed)
  for _ in 0..600 {
    tag = rng.below(tag_count)
    is_failure = rng.below(100) < if tag == 0 { after_zero } else { after_others }
    @see(["{tag}"], if is_failure { :failed } else { :passed }, max_links: 100)
  }
}

fn History.mean_risk(self, tag_count: Int) -> F64 {
  var total = 0.0
  for tag in 0..tag_count { total += @risk_of(["{tag}"]) }
  total / F64(tag_count)
}

test "a check that fails at random is discounted, even if it used to be steady" {
  seed = each(0..5)
  tag_count = each(1, 3, 40, 1000)
  var erratic = if each(false, true) { steady() } else { History() }
  erratic.live(seed, tag_count, 30, 30)
  expect erratic.mean_risk(tag_count) < 0.1
}

test "a check that fails as often, but only after one tag, isn't discounted" {
  var linked = History()
  linked.live(each(0..5), each(2, 5), 30, 0)
  expect linked.risk_of(["0"]) > 0.15 and linked.risk_of(["1"]) < 0.01
}

test "a real link shows through the noise" {
  var both = History()
  both.live(each(0..5), 10, 90, 10)
  expect both.risk_of(["0"]) > 0.5 and both.risk_of(["1"]) < 0.1
}

test "a link holds when the check is seldom run after anything else" {
  var history = steady()
  for _ in 0..50 {
    history.see(["db"], :failed, 10)
    history.see(["db"], :passed, 9)
    history.see(["ui"], :passed)
  }

  expect history.risk_of(["db"]) > 0.25
}

test "flaky results make no links, and discount the ones there are" {
  var history = steady()
  history.see(["db"], :failed)
  before = history.risk_of(["db"])
  history.see(["ui"], :flaky, 50)
  expect history.risk_of(["db"]) < before * 0.6 and history.risk_of(["ui"]) < 0.001
}

test "a weak link to a busy tag isn't taken for noise" {
  var history = History()
  history.live(each(0..5), 2, 5, 0)
  expect history.risk_of(["0"]) > 0.02 and history.risk_of(["1"]) < 0.005
}

test "a tag isn't blamed for failures that another one explains" {
  var history = steady()
  history.see(["db"], :failed, 5)
  for _ in 0..20 {
    history.see(["db", "docs"], :failed)
    history.see(["docs"], :passed, 3)
  }

  expect history.risk_of(["docs"]) < 0.05
}

test "a file that has failed once doesn't take its folder's failures away from it" {
  var history = steady()
  for _ in 0..10 {
    history.see(["db"], :failed)
    history.see(["db"], :passed, 9)
    history.see(["ui"], :passed, 10)
  }

  before = history.risk_of(["db"])
  for at in 0..30 {
    history.see(["db", "db/{at}"], :failed, 2, max_links: 100)
    history.see(["db"], :passed, 18, max_links: 100)
    history.see(["ui"], :passed, 20, max_links: 100)
  }

  expect before > 0.09 and history.risk_of(["db"]) > before * 0.8
}

test "a folder's link is about as strong whether or not its files are tagged too" {
  var rng = random.new(each(0..3)), coarse = History(), fine = History()
  percent = each(5, 10, 30)
  (touched, files) = each((1, 30), (3, 200), (10, 200))
  for _ in 0..3000 {
    folder = if rng.below(3) == 0 { "db" } else { "ui" }
    outcome: Outcome = if folder == "db" and rng.below(100) < percent { :failed } else { :passed }
    paths = List.filled_by(touched, _ => "{folder}/{rng.below(files)}")
    coarse.see([folder], outcome, max_links: 100)
    fine.see(paths + [folder], outcome, max_links: 100)
  }

  expect fine.risk_of(["db"]) > coarse.risk_of(["db"]) * 0.75
}

test "the latest 64 failures are remembered, oldest first" {
  var history = History()
  history.see([], :failed, 64)
  expect history.failed_in == List.filled_by(64, at => at + 1)
  history.see([], :failed, 6)
  expect history.failed_in == List.filled_by(64, at => at + 7)
}

test "a pass or a flaky result is no failure to remember, and makes no link" {
  var history = History()
  history.see(["db"], :failed)
  history.see(["ui"], each(Outcome.passed, Outcome.flaky))
  expect history.failed_in == [1] and history.links.keys() == ["db"]
}

test "a late failure is remembered by its own plan" {
  var history = History()
  history.learn(9, Set(), Set(), :passed, 3)
  history.learn(4, Set(), Set(), :failed, 3)
  expect history.failed_in == [4] and history.last_plan == 9
}

test "links are dropped by their failures, until the rest fit" {
  var history = steady()
  history.see(["db"], :failed, 2)
  history.see(["busy", "docs"], :failed)
  history.see(["busy"], :passed, 10)
  history.see([], :passed, max_links: 1)
  expect history.links.keys() == ["db"]
}

type Tag = a | b | c | d | e | f | g | h
type Room = Int where 1 <= it <= 5
type Repeats = Int where 1 <= it <= 4

test "whatever came before, the latest tags to fail are linked, and so are those that fail most" (
  room: Room,
  changes: List<(Set<Tag>, Outcome, Repeats)>,
) {
  var history = History(), latest = List<Text>()
  for (touched, outcome, repeats) in changes {
    tags: List<Text> = touched.map(tag => tag.name)
    for _ in 0..repeats {
      before = copy history.links
      history.see(tags, outcome, max_links: room)
      if outcome is :failed and tags.size <= room {
        latest = latest.filter(tag => not tags.has(tag)) + tags
      }

      recent = latest.last_items(room.ceil_div(2))
      expect history.links.size == min(latest.size, room)
      expect recent.all(tag => history.links.has(tag))

      // An older link is only kept in place of another if it has failed at least as often.
      for tag, lost in before {
        if history.links.has(tag) or tags.has(tag) { continue }
        expect history.links.all((kept, link) => {
          recent.has(kept) or link.with_tag.failures() >= lost.with_tag.failures()
        })
      }
    }
  }
}

test "failures that no tag foretells count for a tenth" {
  var history = History()
  history.see([], :failed, 1000)
  expect 0.099 < history.risk_of(["db"]) < 0.1
}

// A failure after "db", when the change before had this tag and skipped the check.
fn History.fail_after_skip(edit self, skipped: Text) {
  @learn(@last_plan + 2, Set.of(["db"]), Set.of([skipped]), :failed, 3)
}

test "a link to every change is noise after 64 failures, and 400 runs times its strength" {
  var history = steady()
  history.see(["db"], :failed, 1 + 64 + 390)
  expect history.risk_of(["db"]) > 0.99
  history.see(["db"], :failed, 10)
  expect 0.05 <= history.risk_of(["db"]) < 0.1
}

test "links to tags that take turns are noise far sooner" {
  var history = steady()
  for turn in 0..130 {
    (tag, before) = if turn % 2 == 0 { ("db", "ui") } else { ("ui", "db") }
    history.learn(history.last_plan + 1, Set.of([tag]), Set.of([before]), :failed, 3)
  }

  expect history.risk_of(["db"]) < 0.1 and history.risk_of(["ui"]) < 0.1
}

test "a check that seldom fails keeps its link through a long spell" {
  var history = steady()
  for _ in 0..64 {
    history.see(["db"], :failed)
    history.see(["db"], :passed, 19)
  }

  expect history.risk_of(["db"]) > 0.045
}

test "a link is only noise if it points to the changes that skip the check too" {
  skipped = each("db", "ui")
  var history = steady()
  for _ in 0..1000 { history.fail_after_skip(skipped) }
  expect if skipped == "db" {
    history.risk_of(["db"]) < 0.1
  } else {
    history.risk_of(["db"]) > 0.99
  }
}

test "a link that was taken for noise is back after one change without its tag" {
  var history = steady()
  history.see(["db"], :failed, 1000)
  expect history.risk_of(["db"]) < 0.1
  if each(false, true) { history.see(["ui"], :passed) } else { history.fail_after_skip("ui") }
  expect history.risk_of(["db"]) > 0.99
}

test "a change that skipped the check counts as no result without the tag" {
  var history = steady()
  history.see(["db"], :failed)
  before = copy history
  history.fail_after_skip("ui")
  expect history.strays == before.strays
  expect history.links["db"].without_tag is some(now)
    and before.links["db"].without_tag is some(then)
    and now.runs() <= then.runs()
}

test "a faint link to the other changes doesn't take a real one with it" {
  var history = steady()
  history.see(["ui"], :failed)
  history.see(["ui"], :passed, 30)
  history.see(["db"], :failed, 30)
  for _ in 0..1000 {
    history.fail_after_skip("ui")
    expect history.risk_of(["db"]) > 0.9
  }
}
