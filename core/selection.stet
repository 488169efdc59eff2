// Tries out a choice of optional checks, each with all that it needs. It's only used to work out
// preferences for `fill`, so a plan's rules don't rest on it.

import ./checks { Entry }
import ./needs { Needs }

// Exact costs can take a step for each pair of checks, as they do along a chain. So there's an
// allowance of this many steps, and this many more for each need. Once it's spent, the ranking
// makes do with the costs that it has. If as much again goes on checks that turn out not to fit,
// only those whose needs are all in are tried. `fill` then finds any others that fit.
const base_steps = 1_000_000
const steps_per_need = 10

pub type Selection {
  // The positions of the checks that have been brought in, each after its needs.
  pub readonly positions: List<Int> = [],
  needs: read Needs,
  nodes: List<Node>,

  // For each check that's needed, those that need it directly.
  dependents: Frozen<Map<Int, List<Int>>>,

  // The microseconds that the mandatory checks leave over, and those that have been spent since.
  room: i128,
  spent: i128 = 0,
  walks: Size = 0,
  steps: i128 = 0,
  allowance: i128,
}

type Node {
  micros: Int,
  is_in: Bool,

  // At least this much would have been spent in all, once the check was in. Bringing in others
  // can't lower that, so it stays true, and a long chain that doesn't fit is only walked once.
  floor: i128 = 0,

  // The latest walk that reached it.
  walk: Size = 0,
}

// Starts with just the mandatory checks in.
pub fn Selection.new(entries: [Entry], needs: read Needs, room: i128) -> Selection {
  nodes = entries.map(entry => Node {
    micros: entry.duration.micros(),
    is_in: not entry.decision.is_left_out,
  })

  var dependents = Map<Int, List<Int>>(), allowance = i128(base_steps)
  for at, direct in needs.direct {
    for need in direct {
      dependents.get_or_insert(need, []).push(at)
      allowance += steps_per_need
    }
  }

  Selection { needs, nodes, dependents: Frozen.of(dependents), room, allowance }
}

fn Selection.node(self, at: Int) -> edit Node {
  @nodes.get(at) else panic("it's a check's position")
}

pub fn Selection.left(self) -> i128 { minus(@room, @spent) }

pub fn Selection.has(self, at: Int) -> Bool { @node(at).is_in }

// The least time that the check is known to bring in, with its own.
pub fn Selection.cost_of(self, at: Int) -> i128 {
  node = @node(at)
  max(minus(node.floor, @spent), node.micros)
}

// Whether the check is still out, and isn't known to be too long for the time that's left.
pub fn Selection.may_take(self, at: Int) -> Bool { not @node(at).is_in and @cost_of(at) <= @left() }

// Brings in the check and all that it needs, if they fit, and returns their positions.
pub fn Selection.bring(edit self, at: Int) -> List<Int> {
  if not @may_take(at) { return [] }
  if @steps / 2 > @allowance and not @needs.of(at).all(need => @has(need)) { return [] }
  found: List<Int> = if @dependents.is_empty() { [at] } else { @walk([at]) }
  if not @may_take(at) { return [] }
  for other in found {
    @node(other).is_in = true
    @spent += @node(other).micros
    @positions.push(other)
  }

  found
}

// Finds out more about these checks' costs. Given just one that fits, it finds the exact cost.
pub fn Selection.weigh(edit self, checks: [Int]) {
  if @steps < @allowance and not @dependents.is_empty() { _ = @walk(checks) }
}

// Returns the checks that are out and need any of these, directly or not, and weighs them afresh.
pub fn Selection.made_cheaper_by(edit self, brought: [Int]) -> List<Int> {
  if @dependents.is_empty() { return [] }
  var found = Set<Int>(), unvisited = copy brought
  while unvisited.pop() is some(at) {
    for other in @dependents.get(at) else continue {
      @steps += 1
      if @may_take(other) and not found.has(other) {
        found.add(other)
        if @steps < @allowance { unvisited.push(other) }
      }
    }
  }

  cheaper = found.keys()
  @weigh(cheaper)
  cheaper
}

// A visit is left after all that it needs, and knows how much time had been found when it began.
type Visit = enter(Int) | leave(at: Int, found_before: i128)

// Returns these checks and what they'd bring in, needs first, and raises their floors. It doesn't
// go past a check that can't fit.
fn Selection.walk(edit self, starts: [Int]) -> List<Int> {
  @walks += 1
  var found = List<Int>(), time_found = i128(0), visits = starts.map(at => Visit.enter(at))
  while visits.pop() is some(visit) {
    match visit {
      :enter(at) => {
        if @node(at).is_in or @node(at).walk == @walks { continue }
        @node(at).walk = @walks
        @raise_floor(at, 0)
        if not @may_take(at) { continue }
        visits.push(:leave(at, time_found))
        for need in @needs.of(at) { visits.push(:enter(need)) }
      }
      :leave(at, found_before) => {
        @raise_floor(at, minus(time_found, found_before))
        time_found += @node(at).micros
        found.push(at)
      }
    }
  }

  found
}

// A check comes on top of each one of its needs, and of this much time that it's known to need.
fn Selection.raise_floor(edit self, at: Int, time_needed: i128) {
  var below = @spent.checked_add(time_needed) else panic("durations add up to less than 2^127")
  for need in @needs.of(at) { below = max(below, @node(need).floor) }
  @steps += @needs.of(at).size
  edit node = @node(at)
  node.floor = max(node.floor, below + node.micros)
}

fn minus(a: i128, b: i128) -> i128 {
  a.checked_sub(b) else panic("durations add up to less than 2^127")
}
