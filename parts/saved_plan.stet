// How a plan is written, and how one that comes back is known to be sound and unchanged.

part of worthwhile

// A plan as it's written. Reading a Plan itself would test its claims as they're worded, by
// comparing every pair of names.
type SavedPlan {
  number: Size,
  tags: List<Text>,
  budget: time.Seconds,
  is_full: Bool,
  entries: List<Entry>,
  order: List<Text>? = none,
}

// A plan with no order of its own is written just as it was before plans had them.
SavedPlan is Json {
  is_saved = true
  omits_defaults = true
}

// Why this can't be a plan, if it can't.
fn SavedPlan.flaw(self) -> Text? {
  if @number == 0 { return "plans are numbered from 1" }
  if Set.of(@tags).size < @tags.size { return "it has a tag twice" }
  if Set.of(@entries.map(entry => entry.name)).size < @entries.size {
    return "it has two checks with one name"
  }

  if @budget < 0s or @entries.any(entry => entry.duration < 0s) { return "it has a negative time" }
  if @is_full and @entries.any(entry => entry.decision is :skipped) {
    return "it's a full run, but skips a check"
  }

  if not @is_full and @entries.any(entry => entry.decision is :audited) {
    return "it audits a check, but isn't a full run"
  }

  left = time_left(@entries, @budget)
  if left < 0 and @entries.any(entry => entry.decision is :chosen) {
    return "its chosen checks overrun its budget"
  }

  needs = Needs(@entries) catch e { return "{problem_of(e)}" }
  if not needs.are_met_in(@entries) {
    return if @is_full {
      "a check within its budget needs an audited one"
    } else {
      "it runs a check, but skips one that it needs"
    }
  }

  for at in 0..@entries.size {
    if can_choose(@entries, needs, at, left) { return "it leaves out a check that fits its budget" }
  }

  if @order is some(names) and not can_run_in(@entries, names) {
    return "its order doesn't list just the checks to run, once each and after their needs"
  }

  none
}

// Tells this plan from any other of the same number.
fn Plan.fingerprint(self) -> Text {
  var print = Fingerprint()
  print.add_number(@budget.micros())
  print.add_number(Int(@is_full))
  print.add_number(@tags.size)
  for tag in @tags { print.add_text(tag) }
  for entry in @entries {
    print.add_text(entry.name)
    print.add_number(entry.duration.micros())
    print.add_text(entry.decision.name)

    // A check with no needs adds nothing, so that older plans keep their fingerprints. The count is
    // negative, so that it can't be taken for the size of the next check's name.
    if not entry.needs.is_empty() { print.add_number(-entry.needs.size) }
    for need in entry.needs { print.add_text(need) }
  }

  // Nor does a plan with no order. The mark can't be taken for a size, or for a count of needs.
  if @order is some(names) {
    print.add_number(Int.min_value())
    for name in names { print.add_text(name) }
  }

  print.hex()
}
