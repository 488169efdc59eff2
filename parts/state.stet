// What a planner remembers from one call to the next.

part of worthwhile

// All of a planner but its settings. It's saved as it is, and a field with a default is one that
// the first release didn't save.
//
// A text that breaks the claims is refused. A result from a plan that's yet to be made would keep
// its check from falling overdue, and a history with no result would keep it from being new.
type State {
  plans_made: Size,

  // The numbers of the plans that haven't been recorded yet.
  open_plans: Set<Size>,

  // One for each open plan, except any that was made before fingerprints were kept.
  fingerprints: Map<Size, Text> = Map(),

  // A check has a history from its first result on.
  histories: Map<Text, History>,

  // The first plan that was offered each check since it was last forgotten. A check whose history
  // was saved before these were kept has none.
  first_plans: Map<Text, Size> = Map(),

  // The tags of the plan that was recorded last.
  last_tags: Set<Text> = Set(),
  gauge: Gauge,
}
  claim every number in @open_plans { 1 <= number <= @plans_made }
  claim every number, _ in @fingerprints { @open_plans.has(number) }
  claim every _, past in @histories { past.is_from_plans(@plans_made) }
  claim every _, number in @first_plans { number <= @plans_made }

State is Json { is_saved = true }

fn State.new(settings: Settings) -> State {
  State { plans_made: 0, open_plans: Set(), histories: Map(), gauge: Gauge(settings) }
}

fn Planner.is_waiting_for(self, plan: Plan) -> Bool {
  own = @state.fingerprints.get(plan.number) else return @state.open_plans.has(plan.number)
  own == plan.fingerprint()
}

// Whether the check that this plan was offered is the one that now has the name.
fn Planner.learns_from(self, plan: Size, name: Str) -> Bool {
  first = @state.first_plans.get(name) else return @state.histories.has(name)
  first <= plan
}

internal fn Planner.full_results(self, name: Str) -> FullResults {
  @state.histories.get(name)?.full_results else 0
}

fn Planner.report_for(
  self,
  entries: [Entry],
  is_full: Bool,
  results: Map<Text, Outcome>,
) -> Report {
  proved require entries.all_distinct(entry => entry.name) and can_be_ordered(entries)

  report_on(entries, is_full, results, name => are_suspect(@full_results(name)))
}
