// Puts 100,000 checks through a planner, with costly changes: wide ones that break thousands of
// checks at once.

import worthwhile { Check, Outcome, Plan, Planner, Settings }

const check_count = 100_000

fn main() {
  suite =
    List.filled_by(check_count, at => Check { name: "check {at}", duration: 1ms * (1 + at % 2000) })
  settings = Settings { min_budget: 1h, max_budget: 2h, full_run_every: 5 }
  var planner = Planner(settings), slowest_plan = 0s, slowest_record = 0s
  for change in 0..30 {
    tags =
      List.filled_by(if change % 10 == 9 { 50_000 } else { 100 }, at => "file {at + change * 7}")
    start = Clock.monotonic()
    plan = planner.plan(tags, suite)
    slowest_plan = max(slowest_plan, Clock.monotonic() - start)
    if change > 0 and not plan.is_full and plan.duration() > plan.budget { panic("over budget") }

    results = Map.of(plan.to_run(), name => (name, outcome_of(name, change)))
    ran = Clock.monotonic()
    _ = planner.record(plan, results)
    slowest_record = max(slowest_record, Clock.monotonic() - ran)
  }

  wide = planner.plan(List.filled_by(50_000, at => "file {at}"), suite)
  if Plan.load(wide.save()).entries != wide.entries { panic("a plan changed when it was loaded") }

  saved = planner.save()
  if Planner.load(settings, saved).save() != saved { panic("it changed when it was loaded") }
  Console.print(
    "plan {slowest_plan}, record {slowest_record}, saved {saved.size.with_commas()} bytes"
  )

  set_all_aside(suite)
}

// Every check is within the budget and keeps failing, until all of them are suspect.
fn set_all_aside(suite: [Check]) {
  var planner = Planner(Settings { min_budget: 100h, max_budget: 100h })
  results = Map.of(suite, check => (check.name, Outcome.failed))
  for _ in 0..3 {
    _ = planner.record(planner.plan([], suite, full: true), results)
  }

  plan = planner.plan([], suite, full: true)
  start = Clock.monotonic()
  report = planner.record(plan, results)
  Console.print("record with every check set aside {Clock.monotonic() - start}")
  if report.finding is not :inconclusive or report.set_aside != plan.to_run() {
    panic("a suspect check wasn't set aside")
  }
}

// Every third change breaks a tenth of the checks.
fn outcome_of(name: Str, change: Int) -> Outcome {
  if change % 3 == 0 and name.ends_with("7") { :failed } else { :passed }
}
