// Takes an application all the way to its manifest, with or without a last release. The command
// only reads the input for this, and prints what comes back.
import ./app { App, Description }
import ./comparison { Comparison }
import ./last { LastRelease }
import ./manifest { Manifest }
import ./prefetch { Threshold }
import ./prefetch_rules { prefetch_is_right, prefetches_rightly }
import ./release { Release }
import ./release_rules { follows, release_follows }
import ./rules { keeps_rules, rules_are_kept }

// A manifest, and the comparison of plans that it reports.
pub type Outcome { pub readonly manifest: Manifest, pub readonly comparison: Comparison }
  claim @manifest.is_of(@comparison) and @manifest.ids().all_distinct(id => id)

pub fn Outcome.new(app: App, last: LastRelease?, prefetch: Threshold?) -> Outcome {
  claim if succeeds { identical(result.comparison.old_way.plan.app, app) }
  claim if succeeds {
    every description: Description {
      if app.matches(description) {
        keeps_rules(result.manifest, description)
          and prefetches_rightly(result.manifest, description, prefetch)
          and if last is some(earlier) {
            follows(result.manifest, earlier, description)
          } else {
            result.manifest.stands_alone()
          }
      }
    }
  }

  claim if succeeds and last is some(earlier) { is_chosen_against(result.manifest, earlier) }

  fresh = Comparison.run(app)
  Outcome { manifest: plain, comparison } = take if last is some(earlier) {
    after_release(fresh, earlier)
  } else {
    standing_alone(fresh)
  }

  manifest = plain.with_prefetch(comparison, prefetch)
  proof rules_are_kept(comparison, manifest)
  proof prefetch_is_right(manifest, comparison.plan_to_ship(), prefetch)
  Outcome { manifest, comparison }
}

// The manifest is of the release that was chosen against this last one.
pub spec fn is_chosen_against(manifest: Manifest, last: LastRelease) -> Bool {
  any Release.new(_, against) returned chosen {
    identical(against, last) and manifest.is_of_release(chosen)
  }
}

fn standing_alone(take fresh: Comparison) -> Outcome {
  Outcome { manifest: Manifest.new(fresh), comparison: fresh }
}

fn after_release(take fresh: Comparison, last: LastRelease) -> Outcome {
  claim if succeeds { identical(result.comparison.old_way, old fresh.old_way) }
  claim if succeeds {
    is_chosen_against(result.manifest, last) and result.manifest.has_no_prefetch()
  }

  claim if succeeds {
    every description: Description {
      if (old fresh).old_way.plan.app.matches(description) {
        follows(result.manifest, last, description)
      }
    }
  }

  release = Release.new(fresh, last)
  manifest = Manifest.of_release(release)
  proof release_follows(manifest, release, old fresh, last)
  Outcome { manifest, comparison: release.comparison }
}
