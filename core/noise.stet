// Judges whether a check's links are noise.
//
// Links that point to every change are a "blanket". They foretell nothing, and a check that has
// turned erratic could hide behind them. So a history keeps track of the stretch in which a link
// has pointed to every change, and once that's long enough, takes its weakest links for noise.

part of history

// Under a blanket, each link is taken for noise after this many runs times its strength. It's
// longer if the tag has neither come nor gone, since a spell of work may yet end.
const usual_wait = 50
const spell_wait = 400

// Settles which links count for this result. The change before has a say, since the links choose
// the check's own runs, and so those can't show that the links point to everything.
fn History.judge_links(edit self, tags: Set<Text>, tags_before: Set<Text>, is_failure: Bool) {
  if not any_points_to(@links, tags_before) { @end_stretch(tags_before) }
  if is_failure and @has_blanket() { @take_weakest_for_noise(tags, tags_before) }
}

// `foretold` is the strength of the strongest link to this change.
fn History.extend_or_end_stretch(edit self, tags: Set<Text>, foretold: F64) {
  if foretold == 0.0 { @end_stretch(tags) } else if @has_blanket() { @runs_under_blanket += 1 }
}

// Whether the stretch has lasted for all the failures that are remembered. Going by failures lets a
// check that seldom fails keep its link through a long spell of one tag.
fn History.has_blanket(self) -> Bool {
  @failed_in.size >= remembered_failures and @failed_in.all(plan => plan > @stretch_start)
}

// The weakest go first, since a stronger link may be real, and they stop going once the stretch
// ends. What was seen without the others is out of date, and would outweigh what's seen next.
fn History.take_weakest_for_noise(edit self, tags: Set<Text>, tags_before: Set<Text>) {
  weakest = @links.filter((tag, link) => {
    wait = if tags.has(tag) == tags_before.has(tag) { spell_wait } else { usual_wait }
    0.0 < link.strength() * F64(wait) <= F64(@runs_under_blanket)
  })

  if weakest.is_empty() { return }
  @strays = Tally()
  for tag, edit link in @links {
    if weakest.has(tag) {
      link.take_for_noise()
    } else if link.strength() > 0.0 {
      link.forget_results_without_tag()
    }
  }
}

// No link points to a change with these tags. So the links do tell changes apart, and those to
// other tags are brought back. The check may have been skipped, so no result is counted.
fn History.end_stretch(edit self, tags: Set<Text>) {
  @stretch_start = @last_plan
  @runs_under_blanket = 0
  for tag, edit link in @links {
    if not tags.has(tag) { link.bring_back() }
  }
}
