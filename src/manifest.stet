// The command's output: the plan that ships, by name, and what the replay found.
import json { Json }
import ./comparison { Comparison }
import ./plan { Plan }
import ./replay { Replay, Totals, bytes_fetched, bytes_fetched_on, requests_made }

pub data Manifest {
  plan: Verdict,
  replay: Both<Totals>,
  bundles: List<BundleEntry>,
  screens: List<ScreenEntry>,
}

pub type Verdict = new_accepted | new_rejected
pub data Both<T> { old_plan: T, new_plan: T }
pub data BundleEntry { id: Size, public: Bool, bytes: Int, modules: List<Text> }

pub data ScreenEntry {
  name: Text,
  bundles: List<Size>,
  needed_bytes: Int,  // The size of the screen's own modules.
  fetched_bytes: Int,  // The size of its bundles, which is what it fetches on an empty cache.
  replayed_bytes: Both<Int>,  // What all the visitors fetched on opening it.
}

pub Manifest is Json

// The manifest lists exactly the plan's bundles and downloads, so it keeps the plan's rules.
pub spec fn describes(manifest: Manifest, plan: Plan) -> Bool {
  lists_bundles(manifest.bundles, plan) and lists_screens(manifest.screens, plan)
}

spec fn lists_bundles(entries: [BundleEntry], plan: Plan) -> Bool {
  entries.size == plan.bundles.size and every number, bundle in plan.bundles {
    entry = entries[number]
    entry.id == number
      and entry.public == bundle.is_public
      and entry.bytes == bundle.bytes
      and entry.modules == bundle.modules.map(member => plan.app.modules[member].name)
  }
}

spec fn lists_screens(entries: [ScreenEntry], plan: Plan) -> Bool {
  entries.size == plan.app.screens.size and every at, screen in plan.app.screens {
    entries[at].name == screen.name
      and entries[at].bundles == plan.downloads[at]
      and entries[at].needed_bytes == screen.needs.sum(needed => plan.app.modules[needed].bytes)
      and entries[at].fetched_bytes == plan.downloads[at].sum(number => plan.bundles[number].bytes)
  }
}

// Each of the replay's figures is right, and stands under the name of its own plan.
pub spec fn reports_replays(manifest: Manifest, old_plan: Plan, new_plan: Plan) -> Bool {
  reports(
    manifest.replay.old_plan,
    manifest.screens.map(each => each.replayed_bytes.old_plan),
    old_plan,
  )
    and reports(
      manifest.replay.new_plan,
      manifest.screens.map(each => each.replayed_bytes.new_plan),
      new_plan,
    )
}

spec fn reports(total: Totals, by_screen: [Int], plan: Plan) -> Bool {
  total.bytes == bytes_fetched(plan, plan.app.visits)
    and total.requests == requests_made(plan, plan.app.visits)
    and by_screen.sum() == total.bytes
    and every screen, bytes in by_screen {
      bytes == bytes_fetched_on(plan, plan.app.visits, screen)
    }
}

pub fn Manifest.new(comparison: Comparison) -> Manifest {
  claim describes(result, comparison.shipped())
  claim (result.plan is :new_rejected) == comparison.rejects_new_plan()
  claim reports_replays(result, comparison.old_way.plan, comparison.new_way.plan)

  old_replay = comparison.old_way.replay
  new_replay = comparison.new_way.replay
  Manifest {
    plan: if comparison.rejects_new_plan() { :new_rejected } else { :new_accepted },
    replay: Both { old_plan: totals(old_replay), new_plan: totals(new_replay) },
    bundles: bundle_entries(comparison.shipped()),
    screens: screen_entries(comparison.shipped(), old_replay, new_replay),
  }
}

fn totals(replay: Replay) -> Totals { Totals { bytes: replay.bytes, requests: replay.requests } }

fn bundle_entries(plan: Plan) -> List<BundleEntry> {
  claim lists_bundles(result, plan)

  var entries = List<BundleEntry>()
  for id, bundle in plan.bundles {
    modules = bundle.modules.map(member => plan.app.modules[member].name)
    entries.push(BundleEntry { id, public: bundle.is_public, bytes: bundle.bytes, modules })
  }

  entries
}

fn screen_entries(plan: Plan, old_replay: Replay, new_replay: Replay) -> List<ScreenEntry> {
  require old_replay.bytes_by_screen.size == plan.app.screens.size
  require new_replay.bytes_by_screen.size == plan.app.screens.size
  claim lists_screens(result, plan)
  claim result.map(each => each.replayed_bytes.old_plan) == old_replay.bytes_by_screen
  claim result.map(each => each.replayed_bytes.new_plan) == new_replay.bytes_by_screen

  var entries = List<ScreenEntry>()
  for at, screen in plan.app.screens {
    entries.push(ScreenEntry {
      name: screen.name,
      bundles: plan.downloads[at],
      needed_bytes: screen.needs.sum(needed => plan.app.modules[needed].bytes),
      fetched_bytes: plan.downloads[at].sum(number => plan.bundles[number].bytes),
      replayed_bytes: Both {
        old_plan: old_replay.bytes_by_screen[at],
        new_plan: new_replay.bytes_by_screen[at],
      },
    })
  }

  entries
}
