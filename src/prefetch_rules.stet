// The rules for prefetching, as someone who has only the description and the manifest would check
// them. Like those in rules.stet, they go by names.
part proofs/prefetch_rules

import ./app { App, Description, VisitDescription }
import ./manifest { Manifest, describes, lists_prefetches }
import ./plan { Plan }
import ./prefetch {
  Threshold, followers_of, is_likely_next, should_prefetch, takes_step, visitors_of,
}
import ./rules { fetched_by_id, fetches, is_manifest_of, keeps_rules }

pub spec fn prefetches_rightly(
  manifest: Manifest,
  description: Description,
  percent: Threshold?,
) -> Bool {
  threshold = percent else return manifest.has_no_prefetch()
  has_ordered_lists(manifest)
    and prefetches_likely_bundles(manifest, description, threshold)
    and prefetches_nothing_secret(manifest, description)
}

// Every screen has a list, of the manifest's own ids, each once and in the order of its bundles.
spec fn has_ordered_lists(manifest: Manifest) -> Bool {
  every entry in manifest.screens {
    entry.prefetch is some(ids)
      and (every id in ids { manifest.ids().has(id) })
      and every i, earlier in ids {
        every j, later in ids {
          every a, first in manifest.bundles {
            every b, second in manifest.bundles {
              if i < j and first.id == earlier and second.id == later { a < b }
            }
          }
        }
      }
  }
}

// Whether the screen at this position prefetches the bundle at that one.
spec fn prefetches(manifest: Manifest, at: Int, number: Int) -> Bool {
  0 <= at < manifest.screens.size
    and 0 <= number < manifest.bundles.size
    and manifest.screens[at].prefetch is some(ids)
    and any id in ids { id == manifest.bundles[number].id }
}

// Rule 11. A screen prefetches exactly the bundles of its likely next screens that it lacks and may
// have.
spec fn prefetches_likely_bundles(
  manifest: Manifest,
  description: Description,
  percent: Int,
) -> Bool {
  every at, screen in description.screens {
    every number, bundle in manifest.bundles {
      prefetches(manifest, at, number)
        == (not fetches(manifest, at, number)
          and (screen.admin or bundle.public)
          and any next, other in description.screens {
            is_likely_after(description.visits, percent, screen.name, other.name)
              and fetches(manifest, next, number)
          })
    }
  }
}

spec fn is_likely_after(visits: [VisitDescription], percent: Int, from: Text, to: Text) -> Bool {
  from != to
    and opening(visits, from) > 0
    and 100 * going_on(visits, from, to) >= percent * opening(visits, from)
}

spec fn opening(visits: [VisitDescription], name: Text) -> Int {
  visits.sum(visit => if visit.screens.has(name) { visit.count } else { 0 })
}

spec fn going_on(visits: [VisitDescription], from: Text, to: Text) -> Int {
  visits.sum(visit => if goes_on(visit.screens, from, to) { visit.count } else { 0 })
}

spec fn goes_on(names: [Text], from: Text, to: Text) -> Bool {
  any at in 1..names.size { names[at - 1] == from and names[at] == to }
}

// Rule 3. Whatever the visits say, no administrator-only module reaches a public screen's visitors.
spec fn prefetches_nothing_secret(manifest: Manifest, description: Description) -> Bool {
  every at, screen in description.screens {
    every number, bundle in manifest.bundles {
      every each in description.modules {
        if not screen.admin and prefetches(manifest, at, number) and bundle.modules.has(each.name) {
          description.is_public(each.name) and not each.admin_only
        }
      }
    }
  }
}
