// The last release, read from its manifest. Nothing in it is trusted to fit today's application.
import json { Json }
import ./app { Amount }

// The part of a manifest that's read back.
pub data LastManifest { bundles: List<LastBundle>, next_id: Amount? = none }
pub data LastBundle { id: Amount, public: Bool, bytes: Amount, modules: List<Text> }

// Taking a null for a missing next_id could bring a retired id back into use.
pub LastManifest is Json { null_is_none = false }

pub type LastRelease {
  pub readonly bundles: List<LastBundle>,
  pub readonly next_id: Amount,  // No release has used this id, or any above it.
  holders: Map<Text, Size>,      // For each module, the position of its bundle.
}
  claim @bundles.all_distinct(bundle => bundle.id)
  claim every bundle in @bundles { bundle.id < @next_id }
  claim lists_holders(@holders, @bundles)

spec fn lists_holders(holders: Map<Text, Size>, bundles: [LastBundle]) -> Bool {
  (every name, at in holders { at < bundles.size and bundles[at].modules.has(name) })
    and every at, bundle in bundles {
      bundle.modules.all_distinct(name => name)
        and every name in bundle.modules { holders.get(name) == at }
    }
}

pub spec fn LastRelease.matches(self, manifest: LastManifest) -> Bool {
  @bundles == manifest.bundles and starts_at(manifest, @next_id)
}

// New ids start at next_id, or else just after the highest id, or else at 0.
spec fn starts_at(manifest: LastManifest, first: Int) -> Bool {
  (every bundle in manifest.bundles { bundle.id < first })
    and if manifest.next_id is some(given) {
      first == given
    } else if manifest.bundles.size == 0 {
      first == 0
    } else {
      any bundle in manifest.bundles { bundle.id + 1 == first }
    }
}

// The manifests that are accepted.
pub spec fn LastManifest.is_valid(self) -> Bool {
  @bundles.all_distinct(bundle => bundle.id) and repeats_no_module(@bundles) and @leaves_an_id()
}

spec fn repeats_no_module(bundles: [LastBundle]) -> Bool {
  every at, bundle in bundles {
    bundle.modules.all_distinct(name => name) and every earlier in 0..at {
      every name in bundle.modules { not bundles[earlier].modules.has(name) }
    }
  }
}

spec fn LastManifest.leaves_an_id(self) -> Bool {
  every bundle in @bundles { bundle.id < (@next_id else Int.max_value()) }
}

pub type LastProblem =
  | repeated_id(Int)
  | repeated_module(Text)
  | used_next_id(next_id: Int, highest: Int)
  | out_of_ids

pub LastProblem is Shown {
  fn text(self) -> LogLine {
    match self {
      :repeated_id(id) => "two bundles have the id {id}"
      :repeated_module(name) => "module {name} is listed twice"
      :used_next_id(next_id, highest) => "next_id is {next_id}, which isn't above the id {highest}"
      :out_of_ids => "its ids are so high that the new ones wouldn't fit in 63 bits"
    }
  }
}

pub fn LastRelease.read(source: [u8]) -> LastRelease {
  claim if json.decode_strict<LastManifest>(source, ignores_unknown_names: true) returns manifest {
    succeeds == manifest.is_valid() and if succeeds { result.matches(manifest) }
  } else {
    fails
  }

  LastRelease.new(json.decode_strict<LastManifest>(source, ignores_unknown_names: true))
}

pub fn LastRelease.new(manifest: LastManifest) -> LastRelease {
  claim succeeds == manifest.is_valid()
  claim if succeeds { result.matches(manifest) }

  check_ids(manifest.bundles)
  holders = find_holders(manifest.bundles)
  LastRelease { bundles: manifest.bundles, next_id: first_unused_id(manifest), holders }
}

// Returns the position of the bundle that held the module, or none if the module is new.
pub fn LastRelease.holder_of(self, name: Str) -> Size? {
  claim if result is some(at) { at < @bundles.size }
  claim every at, bundle in @bundles { (result == at) == bundle.modules.has(name) }

  @holders.get(name)
}

fn check_ids(bundles: [LastBundle]) {
  claim succeeds == bundles.all_distinct(bundle => bundle.id)

  var ids = Set<Int>()
  for at, bundle in bundles {
    invariant every id in ids {
      any done in 0..at { bundles[done].id == id }
    }

    if ids.has(bundle.id) { fail LastProblem.repeated_id(bundle.id) }
    ids.add(bundle.id)
  }
}

fn find_holders(bundles: [LastBundle]) -> Map<Text, Size> {
  claim succeeds == repeats_no_module(bundles)
  claim if succeeds { lists_holders(result, bundles) }

  var holders = Map<Text, Size>()
  for at, bundle in bundles {
    for done, name in bundle.modules {
      invariant every listed, holder in holders {
        if holder == at {
          bundle.modules[..done].has(listed)
        } else {
          holder < at and bundles[holder].modules.has(listed)
        }
      }

      invariant every earlier in 0..at {
        every listed in bundles[earlier].modules { holders.get(listed) == earlier }
      }

      invariant bundle.modules[..done].all_distinct(listed => listed)
      invariant every listed in bundle.modules[..done] { holders.get(listed) == at }

      if holders.has(name) { fail LastProblem.repeated_module(name) }
      holders[name] = at
    }
  }

  holders
}

fn first_unused_id(manifest: LastManifest) -> Amount {
  claim succeeds == manifest.leaves_an_id()
  claim if succeeds { starts_at(manifest, result) }

  highest = manifest.bundles.max_by(bundle => bundle.id)?.id else return manifest.next_id else 0
  next_id = manifest.next_id else return id_after(highest)
  if next_id <= highest { fail LastProblem.used_next_id(next_id, highest) }
  next_id
}

pub fn id_after(id: Amount) -> Amount { id.checked_add(1) else fail LastProblem.out_of_ids }
