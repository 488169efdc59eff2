// Puts 4,000 changes to a made-up codebase through a planner, and shows how it does as it learns.
// The last column is what a real user can't see: the broken changes that truly got through.

import worthwhile { Outcome, Planner, Settings }
import ./project { Change, Project }

// What happened over a stretch of changes.
data Score { time: Duration = 0s, broken: Int = 0, missed: Int = 0 }

// Stands in for running a check, and retrying it if it fails.
fn run_check(name: Str, change: Change) -> Outcome {
  if change.broken.has(name) {
    :failed
  } else if change.unlucky.has(name) {
    :flaky
  } else {
    :passed
  }
}

fn work(edit planner: Planner, edit project: Project, changes: Int) -> Score {
  var score = Score {}
  for _ in 0..changes {
    change = project.next_change()
    plan = planner.plan(change.tags, project.checks)
    results = Map.of(plan.to_run(), name => (name, run_check(name, change)))
    report = planner.record(plan, results)

    score.time += plan.duration()
    if not change.broken.is_empty() {
      score.broken += 1
      if report.verdict is not :failed { score.missed += 1 }
    }
  }

  score
}

fn main() {
  var project = Project(modules: 40, seed: 1)
  var planner = Planner(Settings { min_budget: 2m, max_budget: 15m })
  everything = project.checks.sum(check => check.duration.seconds())
  Console.print("{project.checks.size} checks take {everything}s in all.")
  for round in 1..=8 {
    score = work(edit planner, edit project, 500)
    rate = planner.miss_rate()
    Console.print(
      "After {(round * 500).with_commas().pad_start(5)} changes: budget {planner.budget().seconds()}s, "
        + "mean run {(score.time / 500).seconds()}s, "
        + "measured misses {rate.missed}/{rate.out_of}, true misses {score.missed}/{score.broken}"
    )
  }
}
