// Runs the real main, and the real Rust module, on a simulated machine, and words what comes back.
import json
import server/scenarios { CommandResult, run_command, write_file }
import ../app { Description }
import ../last { LastManifest }
import ../main
import ../manifest { Manifest }
import ../release { Figures }

pub const shop: [u8] = embed "../../demo/shop.json"

pub fn with_tool(scene: fn()) {
  scenarios.run(main.main, autostart: false, files: [("shop.json", shop_text())], scene)
}

pub fn shop_text() -> Str { shop.utf8() else panic("the demo is text") }

// Runs the command on a description, with just the options that are given.
pub fn regroup(
  site: Description,
  last: LastManifest? = none,
  prefetch: Int? = none,
) -> CommandResult {
  var options = List<Text>()
  if last is some(manifest) {
    write_file("last.json", json.encode(manifest))
    options.push("--last last.json")
  }

  if prefetch is some(percent) { options.push("--prefetch {percent}") }
  run_command(options.join(" "), input: json.encode(site))
}

// Returns the manifest in brief, and then standard error. A bundle is "modules:bytes". A screen is
// "name:bundles", its needed/fetched bytes, its replayed bytes under the old/new plan, and any
// list of bundles to prefetch.
pub fn in_brief(run: CommandResult) -> List<Text> {
  expect run.exit_code == 0
  manifest = json.decode_strict<Manifest>(run.stdout)
  totals = [manifest.replay.old_plan, manifest.replay.new_plan].map(
    total => "{total.bytes} bytes in {total.requests}"
  )
  bundles = manifest.bundles.map(bundle => "{bundle.modules.join(",")}:{bundle.bytes}")
  entries = manifest.screens.map(screen => {
    ids = screen.bundles.map(id => "{id}").join(",")
    replayed = "{screen.replayed_bytes.old_plan}/{screen.replayed_bytes.new_plan}"
    prefetch = screen.prefetch.map(later => " {later}") else ""
    "{screen.name}:{ids} {screen.needed_bytes}/{screen.fetched_bytes} {replayed}{prefetch}"
  })

  ["{manifest.plan.name}: {totals.join(" to ")}", bundles.join(" ")]
    + entries
    + release_in_brief(manifest)
    + run.stderr.lines().map(line => "{line}")
}

// A ! marks the id of a bundle that isn't public.
fn release_in_brief(manifest: Manifest) -> List<Text> {
  decision = manifest.release else return []
  next_id = manifest.next_id else panic("a release has a next_id")
  ids = manifest.bundles.map(bundle => if bundle.public { "{bundle.id}" } else { "!{bundle.id}" })
  [
    "{decision.choice.name}: ids {ids.join(" ")}, then {next_id}",
    "carried plan: {figures_in_brief(decision.carried_plan)}",
    "fresh plan: {figures_in_brief(decision.fresh_plan)}",
  ]
}

fn figures_in_brief(figures: Figures) -> Text {
  "{figures.bytes} bytes in {figures.requests}, "
    + "returning {figures.returning_bytes} in {figures.returning_requests}"
}

pub fn refusal(exit_code: Int, message: Str) -> CommandResult {
  CommandResult { exit_code, stderr: "regroup: {message}\n" }
}

pub const kept_old_plan = "regroup: kept the old plan, since the new one"

pub fn warning(screen: Str, bytes: Str, old_bytes: Str) -> Text {
  "regroup: screen {screen} fetches {bytes} bytes, where the old plan gives it {old_bytes}"
}
