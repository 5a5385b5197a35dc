// The rules of NOTES.md, as someone who has only the description and the manifest would check them.
// They go by names, so they don't depend on how names are resolved or how a plan is kept.
part proofs/rules

import ./app { App, Description, VisitDescription, has_public_user }
import ./comparison { Comparison }
import ./manifest { Manifest, describes }
import ./grouping { have_same_users, keeps_groups }
import ./plan { Plan }
import ./replay {
  bytes_fetched, bytes_for_visit, empty_cache, misses_cache, requests_for_visit, requests_made,
}

pub spec fn keeps_rules(manifest: Manifest, description: Description) -> Bool {
  is_well_formed(manifest, description)
    and nothing_missing(manifest, description)
    and one_bundle_each(manifest, description)
    and nothing_exposed(manifest, description)
    and no_more_bytes(manifest, description)
    and no_higher_cost(manifest, description)
    and within_limit(manifest, description)
    and groups_stay_together(manifest, description)
    and nothing_extra(manifest, description)
    and has_right_verdict(manifest, description)
}

// The screens are the description's, in its order, and each id stands for one bundle.
spec fn is_well_formed(manifest: Manifest, description: Description) -> Bool {
  manifest.screens.size == description.screens.size
    and (every at, entry in manifest.screens {
      entry.name == description.screens[at].name
        and every id in entry.bundles { manifest.ids().has(id) }
    })
    and manifest.ids().all_distinct(id => id)
}

// Whether the screen at this position fetches the bundle at that one.
pub spec fn fetches(manifest: Manifest, at: Int, number: Int) -> Bool {
  0 <= at < manifest.screens.size
    and 0 <= number < manifest.bundles.size
    and any id in manifest.screens[at].bundles { id == manifest.bundles[number].id }
}

// Rule 1. Every screen receives all the modules that it needs.
spec fn nothing_missing(manifest: Manifest, description: Description) -> Bool {
  every at, screen in description.screens {
    every name in screen.modules {
      any number, bundle in manifest.bundles {
        fetches(manifest, at, number) and bundle.modules.has(name)
      }
    }
  }
}

// Rule 2. Each module's name appears once in all the bundles, and no other name does.
spec fn one_bundle_each(manifest: Manifest, description: Description) -> Bool {
  (every each in description.modules {
    manifest.bundles.sum(bundle => bundle.modules.count(name => name == each.name)) == 1
  })
    and every bundle in manifest.bundles {
      every name in bundle.modules {
        any each in description.modules { each.name == name }
      }
    }
}

// Rule 3. Administrator-only code never enters a public bundle, and no public screen downloads it.
spec fn nothing_exposed(manifest: Manifest, description: Description) -> Bool {
  (every bundle in manifest.bundles {
    every each in description.modules {
      if bundle.public and bundle.modules.has(each.name) {
        description.is_public(each.name) and not each.admin_only
      }
    }
  })
    and every at, screen in description.screens {
      every number, bundle in manifest.bundles {
        if fetches(manifest, at, number) { screen.admin or bundle.public }
      }
    }
}

// Rule 4. The visits fetch no more bytes from these bundles than they did under the old plan.
spec fn no_more_bytes(manifest: Manifest, description: Description) -> Bool {
  description.visits.sum(visit => visit_bytes(manifest, visit)) <= manifest.replay.old_plan.bytes
}

// Nor do they cost more.
spec fn no_higher_cost(manifest: Manifest, description: Description) -> Bool {
  bytes = description.visits.sum(visit => visit_bytes(manifest, visit))
  requests = description.visits.sum(visit => visit_requests(manifest, visit))
  before = manifest.replay.old_plan
  bytes + description.request_cost * requests
    <= before.bytes + description.request_cost * before.requests
}

spec fn visit_requests(manifest: Manifest, visit: VisitDescription) -> Int {
  visit.count
    * range_list(0, manifest.bundles.size).count(number => is_opened(manifest, visit, number))
}

spec fn visit_bytes(manifest: Manifest, visit: VisitDescription) -> Int {
  range_list(0, manifest.bundles.size).sum(number => {
    if 0 <= number < manifest.bundles.size and is_opened(manifest, visit, number) {
      visit.count * manifest.bundles[number].bytes
    } else {
      0
    }
  })
}

spec fn is_opened(manifest: Manifest, visit: VisitDescription, number: Int) -> Bool {
  any at, entry in manifest.screens {
    visit.screens.has(entry.name) and fetches(manifest, at, number)
  }
}

// Rule 5. No screen needs more requests than the limit.
spec fn within_limit(manifest: Manifest, description: Description) -> Bool {
  every entry in manifest.screens { entry.bundles.size <= description.request_limit }
}

// Rule 6. Modules that the same screens need are in the same bundle.
spec fn groups_stay_together(manifest: Manifest, description: Description) -> Bool {
  every a in description.modules {
    every b in description.modules {
      if every screen in description.screens {
        screen.modules.has(a.name) == screen.modules.has(b.name)
      } {
        every bundle in manifest.bundles {
          bundle.modules.has(a.name) == bundle.modules.has(b.name)
        }
      }
    }
  }
}

// Rule 7. A screen fetches only bundles that hold a module that it needs, each once.
spec fn nothing_extra(manifest: Manifest, description: Description) -> Bool {
  (every entry in manifest.screens { entry.bundles.all_distinct(id => id) })
    and every at, screen in description.screens {
      every number, bundle in manifest.bundles {
        if fetches(manifest, at, number) {
          any name in screen.modules { bundle.modules.has(name) }
        }
      }
    }
}

// The new plan is rejected exactly when it fetches more bytes, or its extra requests are worth more
// than the bytes that it saves.
spec fn has_right_verdict(manifest: Manifest, description: Description) -> Bool {
  saved_bytes = manifest.replay.old_plan.bytes - manifest.replay.new_plan.bytes
  extra_requests = manifest.replay.new_plan.requests - manifest.replay.old_plan.requests
  (manifest.plan is :new_rejected)
    == (saved_bytes < 0 or extra_requests * description.request_cost > saved_bytes)
}
