test "the defaults are those in the README" {
  expect Settings { min_budget: 1m, max_budget: 2m } == Settings {
    min_budget: 1m,
    max_budget: 2m,
    max_skips: 30,
    full_run_every: 20,
    target_miss_percent: 5,
    miss_window: 40,
    max_links: 100,
  }
}
