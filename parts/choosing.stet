// Decides what a plan does with each check.
//
// The mandatory checks go in first, with their needs. Four things share out the time that's left:
// - `preferences`, below, lists the optional checks to offer it to. It asks `propose` for those
//   that are worth running, and then adds the others, longest wait first.
// - `propose` (core/ranking.stet) is the ranking, which goes by worth per second.
// - A `Selection` (core/selection.stet) is the draft that those two add checks to. It works out
//   what a check would cost with its needs, and only takes one that fits.
// - `fill` (core/fill.stet) goes through the preferences, and decides. The other three only advise
//   it, so it alone is proved to keep to the budget and the needs.
//
// None of them says in what order the checks run. That's for core/needs.stet, or with
// `riskiest_first`, core/urgency.stet.

part of worthwhile

fn validate(all_checks: [Check]) fails Problem {
  claim succeeds == are_well_formed(all_checks)

  var names = Set<Text>()
  for at, check in all_checks {
    invariant every name in names {
      any earlier in 0..at { all_checks[earlier].name == name }
    }

    if check.duration < 0s { fail :negative_duration(check.name) }
    if names.has(check.name) { fail :duplicate_check(check.name) }
    names.add(check.name)
  }
}

fn Planner.decide(self, tags: Set<Text>, all_checks: [Check], is_full: Bool) -> List<Entry>
    fails Problem {
  proved require are_well_formed(all_checks)
  claim succeeds == have_sound_needs(all_checks)
  claim if succeeds { @is_sound(result, all_checks, is_full) }

  left_out: Decision = if is_full { :audited } else { :skipped }
  var entries = all_checks.map(check => Entry {
    name: check.name,
    duration: check.duration,
    decision: @obligation(check) else left_out,
    needs: if check.needs.size > 1 { Set.of(check.needs).keys() } else { check.needs },
  })

  proof ordered_alike(entries, as_entries(all_checks))
  spec given = entries
  needs = Needs(entries) catch e { fail problem_of(e) }
  needs.mark_needed(edit entries)
  preferences = @preferences(entries, needs, tags)
  fill(edit entries, needs, @budget(), preferences)
  proof ordered_alike(given, entries)
  entries
}

// Why the next plan has to include the check, if it does.
fn Planner.obligation(self, check: Check) -> Decision? {
  if check.is_required { return :required }
  past = @state.histories.get(check.name) else return :new
  if @state.plans_made - past.last_plan >= @settings.max_skips { :overdue } else { none }
}

// The positions of the checks to offer the time that's left to, in turn. First come those that are
// worth it for this change. Then come all of them, longest wait first, so that few fall overdue.
// Each comes just after the needs that it brings in, and is left out unless they all fit.
fn Planner.preferences(self, entries: [Entry], needs: Needs, tags: Set<Text>) -> List<Int> {
  var mandatory = List<Candidate>(), optional = List<Candidate>()
  var last_plans = List.filled(entries.size, 0)
  for at, entry in entries {
    past = @state.histories.get(entry.name) else continue
    last_plans[at] = past.last_plan
    micros = entry.duration.micros()
    candidate = Candidate { at, micros, risk: past.risk(tags), failed_in: past.failed_in }
    if entry.decision.is_left_out { optional.push(candidate) } else { mandatory.push(candidate) }
  }

  var by_wait = List.filled_by(entries.size, at => at)
  by_wait.sort_by_int(at => last_plans[at])
  var selection =
    propose(mandatory, optional, Selection(entries, needs, time_left(entries, @budget())))
  for at in by_wait { _ = selection.bring(at) }
  selection.positions
}
