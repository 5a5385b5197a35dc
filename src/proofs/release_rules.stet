// Carries a release's rules over from positions to names.
part of release_rules

pub proof fn release_follows(
  manifest: Manifest,
  release: Release,
  fresh: Comparison,
  last: LastRelease,
) {
  require manifest.is_of_release(release)
  claim every carried: Comparison {
    if release.is_between(carried, fresh, last) {
      every description: Description {
        if fresh.old_way.plan.app.matches(description) { follows(manifest, last, description) }
      }
    }
  } by {
    release_follows_for(manifest, release, carried, fresh, last)
  }
}

proof fn release_follows_for(
  manifest: Manifest,
  release: Release,
  carried: Comparison,
  fresh: Comparison,
  last: LastRelease,
) {
  require release.is_between(carried, fresh, last), manifest.is_of_release(release)
  claim every description: Description {
    if fresh.old_way.plan.app.matches(description) { follows(manifest, last, description) }
  } by {
    // Once "unchanged" means the same by name as by position, the three rules follow in turn.
    same_by_name(manifest, release.comparison.plan_to_ship(), last, description)
    prove keeps_unchanged_ids(manifest, last, description)
    prove reuses_no_id(manifest, last)
    prove has_right_choice(manifest, description)
  }
}

proof fn same_by_name(manifest: Manifest, plan: Plan, last: LastRelease, description: Description) {
  require plan.app.matches(description), describes(manifest, plan)
  claim every number, bundle in manifest.bundles {
    every earlier in last.bundles {
      is_same_code(bundle, earlier, description) == is_same(plan, number, earlier)
    }
  }
}
