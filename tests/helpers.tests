import worthwhile { Check, Decision, Outcome, Plan, Planner, Report, Settings }

// Optional checks that take a minute each.
pub fn minute_checks(names: [Str]) -> List<Check> {
  names.map(name => Check { name, duration: 1m })
}

// The same, named "c0", "c1" and so on.
pub fn numbered_checks(count: Int) -> List<Check> {
  List.filled_by(count, at => Check { name: "c{at}", duration: 1m })
}

// A budget that can't move, and no full runs but those that a test asks for.
pub fn fixed_budget(budget: Duration, max_skips: Size = 30) -> Settings {
  Settings { min_budget: budget, max_budget: budget, max_skips, full_run_every: none }
}

// A planner that has seen every check pass once, so that none is new.
pub fn warm_planner(settings: Settings, suite: [Check]) -> Planner {
  var planner = Planner(settings)
  _ = run_change(edit planner, [], suite, [])
  planner
}

// A planner that has seen every check pass many times, so that a failure stands out.
pub fn settled_planner(settings: Settings, suite: [Check]) -> Planner {
  var planner = Planner(settings)
  for _ in 0..100 { _ = run_change(edit planner, [], suite, [], full: true) }
  planner
}

pub fn decisions(plan: Plan) -> List<Decision> { plan.entries.map(entry => entry.decision) }

pub fn broken_if(is_broken: Bool, name: Text) -> List<Text> {
  if is_broken { [name] } else { [] }
}

// The results of running a plan, if just these checks are broken.
pub fn results_of(plan: Plan, broken: [Text]) -> Map<Text, Outcome> {
  Map.of(plan.to_run(), name => (name, if broken.has(name) { Outcome.failed } else { :passed }))
}

// Plans a change that breaks some checks, runs the plan and records it.
pub fn run_change(
  edit planner: Planner,
  tags: [Text],
  suite: [Check],
  broken: [Text],
  full: Bool = false,
) -> Report {
  plan = planner.plan(tags, suite, full)
  planner.record(plan, results_of(plan, broken))
}

// Whether a change that broke these checks, if any, got through without being reported as failed.
pub fn got_through(report: Report, broken: [Text]) -> Bool {
  not broken.is_empty() and report.verdict is not :failed
}

// Records full runs that are catches. Their one check is forgotten each time, so it's never
// suspect.
pub fn make_catches(edit planner: Planner, count: Int) {
  for _ in 0..count {
    report = run_change(edit planner, [], minute_checks(["catcher"]), ["catcher"], full: true)
    expect report.finding == :caught
    planner.retain(name => name != "catcher")
  }
}
