const entries: List<Entry> = [
  Entry { name: "build", duration: 1s, decision: :required },
  Entry { name: "links", duration: 1s, decision: :skipped },
]

fn report(results: List<(Text, Outcome)>) -> Report {
  report_on(entries, false, Map.of_pairs(results), _ => false)
}

test "a skipped check isn't a pass" {
  expect report([("build", :passed)]) == Report {
    verdict: :passed_with_skips,
    finding: :not_measured,
    passed: ["build"],
    failed: [],
    flaky: [],
    skipped: ["links"],
    blocked: [],
    unreported: [],
    set_aside: [],
  }
}

test "a check that was to run and has no result isn't a pass" {
  expect report([]).verdict == :incomplete
  expect report([("links", :passed)]).unreported == ["build"]
}

test "a skipped check that was run anyway is reported by its result" {
  expect report([("build", :flaky), ("links", :passed)]).verdict == :all_passed
  expect report([("links", :failed)]).verdict == :failed
}

test "a failed check and a flaky one are listed apart" {
  Report { failed, flaky, .. } = report([("build", :flaky), ("links", :failed)])
  expect failed == ["links"] and flaky == ["build"]
}

test "each check is in exactly one list" (build: Outcome?, links: Outcome?, unit: Outcome?) {
  var results = Map<Text, Outcome>()
  for (name, outcome) in [("build", build), ("links", links), ("unit", unit)] {
    if outcome is some(known) { results[name] = known }
  }

  all = entries + [Entry { name: "unit", duration: 1s, decision: :chosen, needs: ["build"] }]
  Report { passed, failed, flaky, skipped, blocked, unreported, .. } =
    report_on(all, false, results, _ => false)
  expect (passed + failed + flaky + skipped + blocked + unreported).sorted()
    == ["build", "links", "unit"]
  expect blocked.has("unit") == (build == :failed and unit is none)
}
