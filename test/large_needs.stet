// Puts 100,000 checks with needs through a planner, in shapes that are costly to rank.

import worthwhile { Check, Outcome, Plan, Planner, Settings }

const check_count = 100_000

type Shape = builds | chain | backward_chain | chain_on_a_build | layers | two_chains

// The numbers of the checks that this one needs. The first 1,000 of `builds` are the builds.
fn needs_of(shape: Shape, number: Int) -> List<Int> {
  layer = number / 2 * 2
  match shape {
    :builds => if number < 1000 { [] } else { [number % 1000] }
    :chain | :backward_chain => if number < 1 { [] } else { [number - 1] }
    :chain_on_a_build => if number < 1 { [] } else { [0, number - 1] }
    :layers => if number < 2 { [] } else { [layer - 2, layer - 1] }

    // With a budget of 14 hours, either chain fits, but the checks that need both don't.
    :two_chains => if number < 2 {
      []
    } else if number < 60_000 {
      [number - 2]
    } else {
      [59_998, 59_999]
    }
  }
}

fn suite_of(shape: Shape) -> List<Check> {
  var suite = List.filled_by(
    check_count + if shape is :builds { 1000 } else { 0 },
    number => Check {
      name: "check {number}",
      duration: 1ms * (1 + number * 7919 % 2000),
      needs: needs_of(shape, number).map(need => "check {need}"),
    },
  )

  if shape is :backward_chain | :layers | :two_chains { suite.reverse() }
  suite
}

fn main() {
  for shape in Shape.all {
    suite = suite_of(shape)
    var slowest = 0s
    for budget in [1h, 14h, 100h] {
      slowest = max(slowest, max(slowest_plan(suite, budget), plan_for_loners(suite, budget)))
    }

    // Far over what's asked for, so that a busy machine passes, and a step for each pair doesn't.
    if slowest > 10s { panic("a plan took {slowest}") }
    Console.print("{shape.name}: plan {slowest}")
    block_and_save(suite)
  }
}

// Plans changes that put no check at risk, a tenth of them, and all of them.
fn slowest_plan(suite: [Check], budget: Duration) -> Duration {
  var planner = Planner(Settings { min_budget: budget, max_budget: budget, full_run_every: none })
  var slowest = 0s
  for (tag, ending) in [("none", "none"), ("tenth", "7"), ("all", "")] {
    full = planner.plan([tag], suite, full: true)
    _ = planner.record(
      full,
      Map.of(
        suite,
        check => (check.name, if check.name.ends_with(ending) { Outcome.failed } else { :passed }),
      ),
    )

    slowest = max(slowest, time_plan(edit planner, tag, suite))
  }

  slowest
}

// Every check is at risk and has only failed alone, so none stands in for another.
fn plan_for_loners(suite: [Check], budget: Duration) -> Duration {
  var planner = Planner(Settings {
    min_budget: budget,
    max_budget: budget,
    max_skips: suite.size,
    full_run_every: none,
  })

  for check in suite {
    alone = planner.plan(["all"], [Check { ..check, needs: [] }])
    _ = planner.record(alone, Map.of_pairs([(check.name, Outcome.failed)]))
  }

  time_plan(edit planner, "all", suite)
}

fn time_plan(edit planner: Planner, tag: Text, suite: [Check]) -> Duration {
  start = Clock.monotonic()
  plan = planner.plan([tag], suite)
  taken = Clock.monotonic() - start
  if plan.duration() > plan.budget { panic("over budget") }
  check_order(plan)
  taken
}

fn check_order(plan: Plan) {
  needs = Map.of(plan.entries, entry => (entry.name, entry.needs))
  var listed = Set<Text>()
  for name in plan.to_run() {
    if not needs[name].all(need => listed.has(need)) { panic("{name} comes before a need") }
    listed.add(name)
  }

  if listed.is_empty() { panic("nothing was chosen") }
}

// Every check that needs nothing fails, which blocks all the rest.
fn block_and_save(suite: [Check]) {
  var planner = Planner(Settings { min_budget: 1h, max_budget: 1h })
  plan = Plan.load(planner.plan([], suite, full: true).save())
  roots = suite.filter(check => check.needs.is_empty())
  report = planner.record(plan, Map.of(roots, check => (check.name, Outcome.failed)))
  if report.blocked.size != suite.size - roots.size or report.finding is not :caught {
    panic("a check wasn't blocked")
  }
}
