// The command's output: the plan that ships, by name, and what the replay found.
import json { Json }
import ./comparison { Comparison }
import ./plan { Plan }
import ./replay { Replay }

pub data Manifest {
  plan: Verdict,
  replay: Both<Totals>,
  bundles: List<BundleEntry>,
  screens: List<ScreenEntry>,
}

pub type Verdict = new_accepted | new_rejected
pub data Both<T> { old_plan: T, new_plan: T }
pub data Totals { bytes: Int, requests: Int }
pub data BundleEntry { id: Size, public: Bool, bytes: Int, modules: List<Text> }

pub data ScreenEntry {
  name: Text,
  bundles: List<Size>,
  needed_bytes: Int,  // The size of the screen's own modules.
  fetched_bytes: Int,  // The size of its bundles, which is what it fetches on an empty cache.
  replayed_bytes: Both<Int>,  // What all the visitors fetched on opening it.
}

pub Manifest is Json

// The manifest lists exactly the plan's bundles and downloads, so it keeps the plan's rules.
pub spec fn describes(manifest: Manifest, plan: Plan) -> Bool {
  lists_bundles(manifest.bundles, plan) and lists_screens(manifest.screens, plan)
}

spec fn lists_bundles(entries: [BundleEntry], plan: Plan) -> Bool {
  entries.size == plan.bundles.size and every number, bundle in plan.bundles {
    entry = entries[number]
    entry.id == number
      and entry.public == bundle.is_public
      and entry.bytes == bundle.bytes
      and entry.modules == bundle.modules.map(member => plan.app.modules[member].name)
  }
}

spec fn lists_screens(entries: [ScreenEntry], plan: Plan) -> Bool {
  entries.size == plan.app.screens.size and every at, screen in plan.app.screens {
    entries[at].name == screen.name
      and entries[at].bundles == plan.downloads[at]
      and entries[at].fetched_bytes == plan.downloads[at].sum(number => plan.bundles[number].bytes)
  }
}

pub fn Manifest.new(comparison: Comparison) -> Manifest {
  claim describes(result, comparison.shipped())
  claim (result.plan is :new_rejected) == comparison.rejects_new_plan()
  claim result.replay.old_plan.bytes == comparison.old_way.replay.bytes
  claim result.replay.new_plan.bytes == comparison.new_way.replay.bytes

  old_replay = comparison.old_way.replay
  new_replay = comparison.new_way.replay
  Manifest {
    plan: if comparison.rejects_new_plan() { :new_rejected } else { :new_accepted },
    replay: Both { old_plan: totals(old_replay), new_plan: totals(new_replay) },
    bundles: bundle_entries(comparison.shipped()),
    screens: screen_entries(comparison.shipped(), old_replay, new_replay),
  }
}

fn totals(replay: Replay) -> Totals { Totals { bytes: replay.bytes, requests: replay.requests } }

fn bundle_entries(plan: Plan) -> List<BundleEntry> {
  claim lists_bundles(result, plan)

  var entries = List<BundleEntry>()
  for id, bundle in plan.bundles {
    modules = bundle.modules.map(member => plan.app.modules[member].name)
    entries.push(BundleEntry { id, public: bundle.is_public, bytes: bundle.bytes, modules })
  }

  entries
}

fn screen_entries(plan: Plan, old_replay: Replay, new_replay: Replay) -> List<ScreenEntry> {
  claim lists_screens(result, plan)

  var entries = List<ScreenEntry>()
  for at, screen in plan.app.screens {
    entries.push(ScreenEntry {
      name: screen.name,
      bundles: plan.downloads[at],
      needed_bytes: screen.needs.sum(needed => plan.app.modules[needed].bytes),
      fetched_bytes: plan.downloads[at].sum(number => plan.bundles[number].bytes),
      replayed_bytes: Both {
        old_plan: old_replay.bytes_by_screen[at],
        new_plan: new_replay.bytes_by_screen[at],
      },
    })
  }

  entries
}
