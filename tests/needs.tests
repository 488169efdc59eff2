// A check may need others to pass before it can run.

import worthwhile { Check, Planner, Settings }
import ./helpers { decisions }

const suite: List<Check> = [
  Check { name: "e2e", duration: 60s, needs: ["deploy"] },
  Check { name: "lint", duration: 10s, is_required: true },
  Check { name: "deploy", duration: 100s, needs: ["build"] },
  Check { name: "unit", duration: 20s, needs: ["build"] },
  Check { name: "build", duration: 50s },
]

fn settings_with(budget: Duration) -> Settings {
  Settings { min_budget: budget, max_budget: budget, max_skips: 1000, full_run_every: none }
}

fn suite_where(name: Str, needs: List<Text>) -> List<Check> {
  suite.map(check => if check.name == name { Check { ..check, needs } } else { check })
}

test "checks run after their needs, and entries keep the given order" {
  var planner = Planner(settings_with(80s))
  plan = planner.plan([], each(suite, suite_where("unit", ["build", "build"])))
  expect plan.to_run() == ["lint", "build", "deploy", "e2e", "unit"] and plan.duration() == 240s
  expect plan.entries.map(entry => entry.name) == ["e2e", "lint", "deploy", "unit", "build"]
  expect plan.entries.map(entry => entry.needs) == [["deploy"], [], ["build"], ["build"], []]
  expect decisions(plan) == [:new, :required, :new, :new, :new]
}

test "an unknown need and a cycle are refused, and change nothing" {
  var planner = Planner(settings_with(80s))
  before = planner.save()
  expect planner.plan([], suite_where("unit", ["compile"])) fails :unknown_need("unit", "compile")
  expect planner.plan([], suite_where("lint", ["lint"])) fails :cycle("lint")
  expect planner.plan([], suite_where("build", ["e2e"])) fails :cycle(name)
    and name is "build" | "e2e" | "deploy"
  expect planner.save() == before
}

test "the check that's named is in the cycle, and not just held up by it" {
  var planner = Planner(settings_with(80s))
  expect planner.plan([], suite_where("build", ["lint", "unit"])) fails :cycle(name)
    and name is "build" | "unit"
}
