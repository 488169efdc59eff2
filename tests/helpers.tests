import worthwhile { Check, Decision, Outcome, Plan, Planner, Report }

// Optional checks that take a minute each.
pub fn minute_checks(names: [Str]) -> List<Check> {
  names.map(name => Check { name, duration: 1m })
}

pub fn decisions(plan: Plan) -> List<Decision> { plan.entries.map(entry => entry.decision) }

// The results of running a plan, if just these checks are broken.
pub fn results_of(plan: Plan, broken: [Text]) -> Map<Text, Outcome> {
  Map.of(plan.to_run(), name => (name, if broken.has(name) { Outcome.failed } else { :passed }))
}

// Plans a change that breaks some checks, runs the plan and records it.
pub fn run_change(edit planner: Planner, tags: [Text], suite: [Check], broken: [Text]) -> Report {
  plan = planner.plan(tags, suite)
  planner.record(plan, results_of(plan, broken))
}

// Records full runs that are catches. Their one check is forgotten each time, so it's never
// suspect.
pub fn make_catches(edit planner: Planner, count: Int) {
  for _ in 0..count {
    plan = planner.plan([], minute_checks(["catcher"]), full: true)
    expect planner.record(plan, results_of(plan, ["catcher"])).finding == :caught
    planner.retain(name => name != "catcher")
  }
}

// Optional checks named "c0", "c1" and so on, which take a minute each.
pub fn numbered_checks(count: Int) -> List<Check> {
  List.filled_by(count, at => Check { name: "c{at}", duration: 1m })
}

// Whether a change breaks some checks, and isn't reported as failed.
pub fn gets_through(
  edit planner: Planner,
  tags: [Text],
  suite: [Check],
  broken: [Text],
  full: Bool = false,
) -> Bool {
  plan = planner.plan(tags, suite, full)
  planner.record(plan, results_of(plan, broken)).verdict is not :failed and not broken.is_empty()
}

pub fn broken_if(is_broken: Bool, name: Text) -> List<Text> {
  if is_broken { [name] } else { [] }
}
