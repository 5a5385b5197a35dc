// Carries the rules for prefetching over from positions to names.
part of prefetch_rules

pub proof fn prefetch_is_right(manifest: Manifest, plan: Plan, percent: Threshold?) {
  require describes(manifest, plan), manifest.ids().all_distinct(id => id)
  require lists_prefetches(manifest, plan, percent)
  claim every description: Description {
    if plan.app.matches(description) and keeps_rules(manifest, description) {
      prefetches_rightly(manifest, description, percent)
    }
  } by {
    if percent is some(threshold) {
      lists_are_ordered(manifest, plan, threshold)
      likely_bundles_are_prefetched(manifest, plan, description, threshold)
    }
  }
}

proof fn lists_are_ordered(manifest: Manifest, plan: Plan, percent: Threshold) {
  require describes(manifest, plan), manifest.ids().all_distinct(id => id)
  require lists_prefetches(manifest, plan, percent)
  claim has_ordered_lists(manifest)
}

proof fn likely_bundles_are_prefetched(
  manifest: Manifest,
  plan: Plan,
  description: Description,
  percent: Threshold,
) {
  require is_manifest_of(manifest, plan, description), lists_prefetches(manifest, plan, percent)
  claim prefetches_likely_bundles(manifest, description, percent)

  fetched_by_id(manifest, plan, description)
  prove every at in 0..plan.app.screens.size {
    every number in 0..plan.bundles.size {
      prefetches(manifest, at, number) == should_prefetch(plan, percent, at, number)
    }
  }

  prove every from, screen in description.screens {
    every to, other in description.screens {
      is_likely_after(description.visits, percent, screen.name, other.name)
        == is_likely_next(plan.app.visits, percent, from, to)
    }
  } by {
    counted_alike(plan.app, description, from, to)
  }
}

proof fn counted_alike(app: App, description: Description, from: Int, to: Int) {
  require app.matches(description), 0 <= from < app.screens.size, 0 <= to < app.screens.size

  spec this = description.screens[from].name
  spec that = description.screens[to].name
  claim opening(description.visits, this) == visitors_of(app.visits, from)
  claim going_on(description.visits, this, that) == followers_of(app.visits, from, to)

  prove every at, visit in description.visits {
    visit.screens.has(this) == (any opened in app.visits[at].screens { opened == from })
      and goes_on(visit.screens, this, that) == takes_step(app.visits[at].screens, from, to)
  }
}
