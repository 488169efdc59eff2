// What a planner remembers from one call to the next.

part of worthwhile

// All of a planner but its settings. It's saved as it is, and a field with a default is one that
// the first release didn't save.
//
// A text that breaks the claims is refused. A result from a plan that's yet to be made would keep
// its check from falling overdue, and a history with no result would keep it from being new.
type State {
  plans_made: Size,

  // The numbers of the plans that haven't been recorded yet.
  open_plans: Set<Size>,

  // One for each open plan, except any that was made before fingerprints were kept.
  fingerprints: Map<Size, Text> = Map(),

  // A check has a history from its first result on.
  histories: Map<Text, History>,

  // The first plan that was offered each check since it was last forgotten. A check whose history
  // was saved before these were kept has none.
  first_plans: Map<Text, Size> = Map(),

  // The tags of the plan that was recorded last.
  last_tags: Set<Text> = Set(),
  gauge: Gauge,
}
  claim every number in @open_plans { 1 <= number <= @plans_made }
  claim every number, _ in @fingerprints { @open_plans.has(number) }
  claim every _, past in @histories { past.is_from_plans(@plans_made) }
  claim every _, number in @first_plans { number <= @plans_made }

State is Json { is_saved = true }

fn State.new(settings: Settings) -> State {
  State { plans_made: 0, open_plans: Set(), histories: Map(), gauge: Gauge(settings) }
}

// Starts to wait for the results of the plan that was just made.
fn State.open(edit self, plan: Plan) {
  proved require plan.number == @plans_made

  @open_plans.add(plan.number)
  @fingerprints[plan.number] = plan.fingerprint()
  for entry in plan.entries {
    if not @histories.has(entry.name) { _ = @first_plans.get_or_insert(entry.name, plan.number) }
  }
}

fn State.is_waiting_for(self, plan: Plan) -> Bool {
  own = @fingerprints.get(plan.number) else return @open_plans.has(plan.number)
  own == plan.fingerprint()
}

fn State.close(edit self, plan: Plan) {
  _ = @open_plans.swap_remove(plan.number)
  _ = @fingerprints.swap_remove(plan.number)
}

// Whether the check that this plan was offered is the one that now has the name.
fn State.learns_from(self, plan: Size, name: Str) -> Bool {
  first = @first_plans.get(name) else return @histories.has(name)
  first <= plan
}

fn State.learn(edit self, plan: Plan, results: Map<Text, Outcome>, max_links: Size) {
  proved require plan.number <= @plans_made
  claim @has_learned(old self, plan, results, max_links)
  claim every name, outcome in results {
    if (old self).learns_from(plan.number, name) {
      after =
        (old self).history_after(name, outcome, plan.number, plan.tags, plan.is_full, max_links)
      identical(@histories.get(name), some(after))
    }
  }

  tags = Set.of(plan.tags)
  for name, outcome in results {
    invariant every other: Text {
      if _rest.has(other)
          or not (results.has(other) and (old self).learns_from(plan.number, other)) {
        identical(@histories.get(other), (old @histories).get(other))
      }
    }

    invariant every _, past in @histories { past.is_from_plans(@plans_made) }

    // Without this, the proof takes a long search.
    invariant every done, seen in results {
      _rest.has(done)
        or not (old self).learns_from(plan.number, done)
        or (@histories.get(done) is some(past)
          and past.follows(
            (old @histories).get(done) else History(),
            plan.number,
            seen,
            max_links,
            plan.is_full,
          ))
    }

    if not @learns_from(plan.number, name) { continue }
    edit history = @histories.get_or_insert(name, History())
    history.learn(plan.number, tags, @last_tags, outcome, max_links, plan.is_full)
  }

  @last_tags = tags
}

internal fn Planner.full_results(self, name: Str) -> FullResults {
  @state.histories.get(name)?.full_results else 0
}

fn Planner.report_for(
  self,
  entries: [Entry],
  is_full: Bool,
  results: Map<Text, Outcome>,
) -> Report {
  proved require entries.all_distinct(entry => entry.name) and can_be_ordered(entries)

  report_on(entries, is_full, results, name => are_suspect(@full_results(name)))
}
