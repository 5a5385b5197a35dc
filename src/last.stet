// The last release, read from its manifest. Nothing in it is trusted to fit today's application.
import json { Json }
import ./app { Amount }

// The part of a manifest that's read back.
pub data LastManifest { bundles: List<LastBundle>, next_id: Amount? = none }
pub data LastBundle { id: Amount, public: Bool, bytes: Amount, modules: List<Text> }

// Taking a null for a missing next_id could bring a retired id back into use.
pub LastManifest is Json { null_is_none = false }

pub type LastRelease {
  pub readonly bundles: List<LastBundle>,
  pub readonly next_id: Amount,  // No release has used this id, or any above it.
  holders: Map<Text, Size>,      // For each module, the position of its bundle.
}

pub type LastProblem =
  | repeated_id(Int)
  | repeated_module(Text)
  | used_next_id(next_id: Int, highest: Int)
  | out_of_ids

pub LastProblem is Shown {
  fn text(self) -> LogLine {
    match self {
      :repeated_id(id) => "two bundles have the id {id}"
      :repeated_module(name) => "module {name} is listed twice"
      :used_next_id(next_id, highest) => "next_id is {next_id}, which isn't above the id {highest}"
      :out_of_ids => "its ids are so high that the new ones wouldn't fit in 63 bits"
    }
  }
}

pub fn LastRelease.read(source: [u8]) -> LastRelease {
  LastRelease.new(json.decode_strict<LastManifest>(source, ignores_unknown_names: true))
}

pub fn LastRelease.new(manifest: LastManifest) -> LastRelease {
  check_ids(manifest.bundles)
  holders = find_holders(manifest.bundles)
  LastRelease { bundles: manifest.bundles, next_id: first_unused_id(manifest), holders }
}

// Returns the position of the bundle that held the module, or none if the module is new.
pub fn LastRelease.holder_of(self, name: Str) -> Size? { @holders.get(name) }

fn check_ids(bundles: [LastBundle]) {
  var ids = Set<Int>()
  for bundle in bundles {
    if ids.has(bundle.id) { fail LastProblem.repeated_id(bundle.id) }
    ids.add(bundle.id)
  }
}

fn find_holders(bundles: [LastBundle]) -> Map<Text, Size> {
  var holders = Map<Text, Size>()
  for at, bundle in bundles {
    for name in bundle.modules {
      if holders.has(name) { fail LastProblem.repeated_module(name) }
      holders[name] = at
    }
  }

  holders
}

fn first_unused_id(manifest: LastManifest) -> Amount {
  highest = manifest.bundles.max_by(bundle => bundle.id)?.id else return manifest.next_id else 0
  next_id = manifest.next_id else return id_after(highest)
  if next_id <= highest { fail LastProblem.used_next_id(next_id, highest) }
  next_id
}

pub fn id_after(id: Amount) -> Amount { id.checked_add(1) else fail LastProblem.out_of_ids }
