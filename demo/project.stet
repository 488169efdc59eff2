// A made-up codebase, which knows what each change really breaks.

import random
import worthwhile { Check }

const checks_per_module = 5

// Each module has its own checks, and one check in 50 also fails at random.
pub type Project { pub readonly checks: List<Check>, modules: Int, rng: random.Rng }

// `broken` are the checks that the change breaks, and `unlucky` those that fail regardless.
pub data Change { tags: List<Text>, broken: Set<Text>, unlucky: Set<Text> }

pub fn Project.new(modules: Int, seed: Int) -> Project {
  var rng = random.new(seed)
  var checks: List<Check> = [Check { name: "build", duration: 30s, is_required: true }]
  for module in 0..modules {
    for index in 0..checks_per_module {
      checks.push(Check { name: check_name(module, index), duration: 1s * (1 + rng.below(30)) })
    }
  }

  Project { checks, modules, rng }
}

fn check_name(module: Int, index: Int) -> Text { "test {module}.{index}" }

// A change touches up to three modules, and some are much busier than others.
pub fn Project.next_change(edit self) -> Change {
  var change = Change { tags: [], broken: Set(), unlucky: Set() }
  for _ in 0..=@rng.below(3) {
    busiest = 1 + @rng.below(@modules)
    module = @rng.below(busiest)
    change.tags.push("module {module}")
    if @rng.below(5) == 0 { change.broken.extend(@victims_of(module)) }
  }

  for at in 25..@checks.size by 50 {
    if @rng.below(10) == 0 { change.unlucky.add(@checks[at].name) }
  }

  change
}

// A bug breaks a module's first three checks together, or its fourth, or one of the next module's.
fn Project.victims_of(edit self, module: Int) -> List<Text> {
  match @rng.below(4) {
    0 | 1 => List.filled_by(3, index => check_name(module, index))
    2 => [check_name(module, 3)]
    else => [check_name((module + 1) % @modules, 4)]
  }
}
