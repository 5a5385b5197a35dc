// The rules for a release, as someone who has only the description and the two manifests would
// check them. Like those in rules.stet, they go by names.
part proofs/release_rules

import ./app { Description }
import ./comparison { Comparison }
import ./last { LastBundle, LastRelease }
import ./manifest { BundleEntry, Manifest, describes }
import ./numbering { is_same }
import ./plan { Plan }
import ./release { Release }

pub spec fn follows(manifest: Manifest, last: LastRelease, description: Description) -> Bool {
  keeps_unchanged_ids(manifest, last, description)
    and reuses_no_id(manifest, last)
    and has_right_choice(manifest, description)
}

// Rule 9. A bundle has an id of the last release exactly if it's the code that the id named there.
spec fn keeps_unchanged_ids(
  manifest: Manifest,
  last: LastRelease,
  description: Description,
) -> Bool {
  every bundle in manifest.bundles {
    every earlier in last.bundles {
      (bundle.id == earlier.id) == is_same_code(bundle, earlier, description)
    }
  }
}

spec fn is_same_code(bundle: BundleEntry, earlier: LastBundle, description: Description) -> Bool {
  bundle.public == earlier.public
    and bundle.bytes == earlier.bytes
    and (every name in bundle.modules { earlier.modules.has(name) })
    and (every name in earlier.modules { bundle.modules.has(name) })
    and every each in description.modules { not (each.edited and bundle.modules.has(each.name)) }
}

// Any other id has never been used. As next_id never falls, and stays above every id, that holds
// for all the releases before the last too.
spec fn reuses_no_id(manifest: Manifest, last: LastRelease) -> Bool {
  manifest.next_id is some(next_id)
    and next_id >= last.next_id
    and every bundle in manifest.bundles {
      bundle.id < next_id
        and (bundle.id >= last.next_id or any earlier in last.bundles { earlier.id == bundle.id })
    }
}

// The carried plan ships exactly when its release cost is no higher than the fresh plan's, and it
// neither fetches nor costs more than the old plan. It's then the manifest's new plan.
spec fn has_right_choice(manifest: Manifest, description: Description) -> Bool {
  decision = manifest.release else return false
  (carried, fresh) = (decision.carried_plan, decision.fresh_plan)
  (percent, request_cost) = (description.returning_percent, description.request_cost)
  before = manifest.replay.old_plan
  should_carry = carried.weighed(percent, request_cost) <= fresh.weighed(percent, request_cost)
    and carried.bytes <= before.bytes
    and carried.bytes + request_cost * carried.requests
      <= before.bytes + request_cost * before.requests

  chosen = if should_carry { carried } else { fresh }
  shipped = if manifest.plan is :new_accepted { manifest.replay.new_plan } else { before }
  (decision.choice is :carried) == should_carry
    and (manifest.plan is :new_accepted or not should_carry)
    and shipped.bytes == chosen.bytes
    and shipped.requests == chosen.requests
}
