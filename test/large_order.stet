// Plans and lists 100,000 checks with and without riskiest_first.

import worthwhile { Check, Outcome, Plan, Planner, Settings }

const check_count = 100_000

type Shape = no_needs | builds | chain | one_needs_all

// The numbers of the checks that this one needs.
fn needs_of(shape: Shape, number: Int) -> List<Int> {
  match shape {
    :no_needs => []
    :builds => if number < 1000 { [] } else { [number % 1000] }
    :chain => if number == check_count - 1 { [] } else { [number + 1] }
    :one_needs_all => if number == 7 { List.filled_by(check_count - 8, at => at + 8) } else { [] }
  }
}

fn main() {
  for shape in Shape.all {
    suite = List.filled_by(check_count, number => Check {
      name: "check {number}",
      duration: 1ms * (number * 7919 % 2000),
      needs: needs_of(shape, number).map(need => "check {need}"),
    })

    added = time_added(suite)
    Console.print("{shape.name}: riskiest_first adds {added}")

    // Far over what's asked for, so that a busy machine passes, and a step for each pair doesn't.
    if added > 3s { panic("too slow") }
  }
}

// Every check runs, and a tenth of them are at risk.
fn time_added(suite: [Check]) -> Duration {
  var planner = Planner(Settings { min_budget: 1h, max_budget: 1h })
  results = Map.of(suite, check => (check.name, outcome_of(check.name)))
  _ = planner.record(planner.plan(["db"], suite), results)

  start = Clock.monotonic()
  plain = planner.plan(["db"], suite, full: true).to_run()
  middle = Clock.monotonic()
  plan = planner.plan(["db"], suite, full: true, riskiest_first: true)
  order = plan.to_run()
  end = Clock.monotonic()

  if order.sorted() != plain.sorted() { panic("the option changed what runs") }
  if Plan.load(plan.save()).to_run() != order { panic("the order changed when it was loaded") }
  (end - middle) - (middle - start)
}

fn outcome_of(name: Str) -> Outcome {
  if name.ends_with("7") { :failed } else { :passed }
}
