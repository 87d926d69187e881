// What may be published, and by whom.
part of state

fn check_releases(before: State, after: State, edit tx: saved_state.Tx) {
  State { events, releases, .. } = after
  is_lead = roles.is_lead(tx.role)

  stay_as_published = releases.all_old_rows(before.releases, _ => false)
  releases_held = tx.keeps_rule("a release never changes", stay_as_published)
  proved require releases_held

  none_published = releases.all_changes(before.releases, (_, _, _) => false)
  publishing_held = tx.keeps_rule("only the lead publishes a release", is_lead or none_published)
  proved require publishing_held

  release_is_recorded = none_published or events.size() > before.events.size()
  announcing_held = tx.keeps_rule("a release is recorded", release_is_recorded)
  proved require announcing_held
}

spec fn are_new_releases_safe(before: State, after: State) -> Bool {
  every id: Text {
    if after.releases.row(id) is some(stored) and not before.releases.has(id) {
      publishable.is_safe(records.inside(stored), before)
    }
  }
}
