// The command's output: the plan that ships, by name, and what the replay found.
import json { Json }
import ./app { Amount }
import ./comparison { Comparison }
import ./plan { Plan }
import ./prefetch { Threshold, is_prefetch_list, list_prefetches }
import ./release { Decision, Release }
import ./replay { Replay, Totals, bytes_fetched, bytes_fetched_on, requests_made }

pub data Manifest {
  plan: Verdict,
  replay: Both<Totals>,
  bundles: List<BundleEntry>,
  screens: List<ScreenEntry>,
  release: Decision? = none,  // This and next_id are only there with a last release.
  next_id: Amount? = none,
}

pub type Verdict = new_accepted | new_rejected
pub data Both<T> { old_plan: T, new_plan: T }
pub data BundleEntry { id: Amount, public: Bool, bytes: Int, modules: List<Text> }

pub data ScreenEntry {
  name: Text,
  bundles: List<Amount>,
  needed_bytes: Int,  // The size of the screen's own modules.
  fetched_bytes: Int,  // The size of its bundles, which is what it fetches on an empty cache.
  replayed_bytes: Both<Int>,  // What all the visitors fetched on opening it.
  prefetch: List<Amount>? = none,  // What to fetch once it has loaded. Only there if asked for.
}

pub Manifest is Json

pub spec fn Manifest.ids(self) -> [Amount] { @bundles.map(bundle => bundle.id) }

pub spec fn Manifest.is_of(self, comparison: Comparison) -> Bool {
  describes(self, comparison.plan_to_ship())
    and (@plan is :new_rejected) == comparison.is_new_plan_worse()
    and reports_replays(self, comparison.old_way.plan, comparison.new_way.plan)
}

// The manifest lists exactly the plan's bundles and downloads, so it keeps the plan's rules.
pub spec fn describes(manifest: Manifest, plan: Plan) -> Bool {
  ids = manifest.ids()
  ids.size == plan.bundles.size
    and lists_bundles(manifest.bundles, plan, ids)
    and lists_screens(manifest.screens, plan, ids)
}

spec fn lists_bundles(entries: [BundleEntry], plan: Plan, ids: [Amount]) -> Bool {
  entries.size == plan.bundles.size and every number, bundle in plan.bundles {
    entry = entries[number]
    entry.id == ids[number]
      and entry.public == bundle.is_public
      and entry.bytes == bundle.bytes
      and entry.modules == bundle.modules.map(member => plan.app.modules[member].name)
  }
}

spec fn lists_screens(entries: [ScreenEntry], plan: Plan, ids: [Amount]) -> Bool {
  entries.size == plan.app.screens.size and every at, screen in plan.app.screens {
    entries[at].name == screen.name
      and entries[at].bundles == plan.downloads[at].map(number => ids[number])
      and entries[at].needed_bytes == screen.needs.sum(needed => plan.app.modules[needed].bytes)
      and entries[at].fetched_bytes == plan.downloads[at].sum(number => plan.bundles[number].bytes)
  }
}

// Each of the replay's figures is right, and stands under the name of its own plan.
pub spec fn reports_replays(manifest: Manifest, old_plan: Plan, new_plan: Plan) -> Bool {
  reports(
    manifest.replay.old_plan,
    manifest.screens.map(each => each.replayed_bytes.old_plan),
    old_plan,
  )
    and reports(
      manifest.replay.new_plan,
      manifest.screens.map(each => each.replayed_bytes.new_plan),
      new_plan,
    )
}

spec fn reports(total: Totals, by_screen: [Int], plan: Plan) -> Bool {
  total.bytes == bytes_fetched(plan, plan.app.visits)
    and total.requests == requests_made(plan, plan.app.visits)
    and by_screen.sum() == total.bytes
    and every screen, bytes in by_screen {
      bytes == bytes_fetched_on(plan, plan.app.visits, screen)
    }
}

// With no last release, a bundle's id is its position.
pub spec fn Manifest.stands_alone(self) -> Bool {
  @release is none and @next_id is none and every number, bundle in @bundles { bundle.id == number }
}

pub fn Manifest.new(comparison: Comparison) -> Manifest {
  claim result.is_of(comparison) and result.stands_alone() and result.has_no_prefetch()

  with_ids(
    comparison,
    List.filled_by(comparison.shipped().plan.bundles.size, number => Amount(number)),
  )
}

pub spec fn Manifest.is_of_release(self, release: Release) -> Bool {
  @is_of(release.comparison)
    and @release == release.decision
    and @ids() == release.numbering.ids
    and @next_id == release.numbering.next_id
}

pub fn Manifest.of_release(release: Release) -> Manifest {
  claim result.is_of_release(release) and result.has_no_prefetch()

  Manifest {
    ..with_ids(release.comparison, release.numbering.ids),
    release: release.decision,
    next_id: release.numbering.next_id,
  }
}

pub spec fn Manifest.has_no_prefetch(self) -> Bool {
  every entry in @screens { entry.prefetch is none }
}

// Rule 11. The two manifests differ in nothing but their screens' lists to prefetch.
spec fn same_but_for_prefetch(this: Manifest, that: Manifest) -> Bool {
  Manifest { ..this, screens: that.screens } == that
    and this.screens.size == that.screens.size
    and every at, entry in this.screens {
      ScreenEntry { ..entry, prefetch: that.screens[at].prefetch } == that.screens[at]
    }
}

pub spec fn lists_prefetches(manifest: Manifest, plan: Plan, percent: Threshold?) -> Bool {
  threshold = percent else return manifest.has_no_prefetch()
  every at, entry in manifest.screens {
    any numbers: List<Size> {
      is_prefetch_list(numbers, plan, threshold, at)
        and (every number in numbers { number < manifest.bundles.size })
        and entry.prefetch == numbers.map(number => manifest.bundles[number].id)
    }
  }
}

// Ends each screen's entry with the bundles to prefetch, if there's a percent.
pub fn Manifest.with_prefetch(take self, comparison: Comparison, percent: Threshold?) -> Manifest {
  proved require @is_of(comparison) and @has_no_prefetch()
  claim same_but_for_prefetch(result, old self) and result.is_of(comparison)
  claim lists_prefetches(result, comparison.plan_to_ship(), percent)

  threshold = percent else return self
  var manifest = self
  for at, numbers in list_prefetches(comparison.shipped().plan, threshold) {
    manifest.screens[at].prefetch = numbers.map(number => manifest.bundles[number].id)
  }

  manifest
}

fn with_ids(comparison: Comparison, ids: [Amount]) -> Manifest {
  require ids.size == comparison.shipped().plan.bundles.size
  claim result.is_of(comparison) and result.ids() == ids
  claim result.release is none and result.next_id is none and result.has_no_prefetch()

  old_replay = comparison.old_way.replay
  new_replay = comparison.new_way.replay
  Manifest {
    plan: if comparison.rejects_new_plan() { :new_rejected } else { :new_accepted },
    replay: Both { old_plan: old_replay.totals, new_plan: new_replay.totals },
    bundles: bundle_entries(comparison.shipped().plan, ids),
    screens: screen_entries(comparison.shipped().plan, ids, old_replay, new_replay),
  }
}

fn bundle_entries(plan: Plan, ids: [Amount]) -> List<BundleEntry> {
  require ids.size == plan.bundles.size
  claim lists_bundles(result, plan, ids)

  var entries = List<BundleEntry>()
  for number, bundle in plan.bundles {
    id = ids[number]
    modules = bundle.modules.map(member => plan.app.modules[member].name)
    entries.push(BundleEntry { id, public: bundle.is_public, bytes: bundle.bytes, modules })
  }

  entries
}

fn screen_entries(
  plan: Plan,
  ids: [Amount],
  old_replay: Replay,
  new_replay: Replay,
) -> List<ScreenEntry> {
  require ids.size == plan.bundles.size
  require old_replay.bytes_by_screen.size == plan.app.screens.size
  require new_replay.bytes_by_screen.size == plan.app.screens.size
  claim lists_screens(result, plan, ids)
  claim every entry in result { entry.prefetch is none }
  claim result.map(each => each.replayed_bytes.old_plan) == old_replay.bytes_by_screen
  claim result.map(each => each.replayed_bytes.new_plan) == new_replay.bytes_by_screen

  var entries = List<ScreenEntry>()
  for at, screen in plan.app.screens {
    entries.push(ScreenEntry {
      name: screen.name,
      bundles: plan.downloads[at].map(number => ids[number]),
      needed_bytes: screen.needs.sum(needed => plan.app.modules[needed].bytes),
      fetched_bytes: plan.screen_bytes(at),
      replayed_bytes: Both {
        old_plan: old_replay.bytes_by_screen[at],
        new_plan: new_replay.bytes_by_screen[at],
      },
    })
  }

  entries
}
