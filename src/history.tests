// Plans one release after another, each against the manifest of the one before. The checks go by
// the names in the manifests, as README.md and NOTES.md word the rules.
import json
import random { Rng }
import ./app { App, Description, Module }
import ./comparison { Comparison }
import ./last { LastRelease }
import ./manifest { BundleEntry, Manifest }
import ./outcome { Outcome }
import ./prefetch { Threshold }
import ./release { Choice, Decision, Figures }
import ./samples { Shape, crowded_description, random_description, random_last }

fn manifest_for(description: Description, last: LastRelease?, prefetch: Threshold?) -> Manifest {
  app = App.new(description)
  Outcome.new(app, last, prefetch).manifest
}

fn plan_afresh(description: Description) -> Manifest { manifest_for(description, none, none) }

fn plan_after(last: LastRelease, description: Description) -> Manifest {
  manifest_for(description, last, none)
}

fn read_back(manifest: Manifest) -> LastRelease { LastRelease.read(json.encode(manifest)) }

fn unedited(description: Description) -> Description {
  modules = description.modules.map(each => Module { ..each, edited: false })
  Description { ..description, modules }
}

// Makes a few small changes, and marks the modules whose code they change.
fn changed(before: Description, release: Int, edit rng: Rng) -> Description {
  var site = unedited(before)
  site.request_limit = 2 + rng.below(3)
  site.returning_percent = [0, 1, 10, 50, 90, 100][rng.below(6)]
  for edit visit in site.visits {
    if rng.below(3) == 0 { visit.count = [1, 7, 100][rng.below(3)] }
  }

  for change in 0..rng.below(3) {
    if site.modules.is_empty() or rng.below(4) == 0 {
      site.modules.push(Module { name: "new-{release}-{change}", bytes: rng.below(50) })
    }

    at = rng.below(site.modules.size)
    name = copy site.modules[at].name
    match rng.below(5) {
      0 => site.modules[at].edited = true
      1 => site.modules[at] = Module { name, bytes: rng.below(300), edited: true }
      2 => {
        _ = site.modules.remove(at)
        for edit screen in site.screens { screen.modules.retain(each => each != name) }
      }
      3 => site.screens[rng.below(site.screens.size)].modules.retain(each => each != name)
      else => site.screens[rng.below(site.screens.size)].modules.push(name)
    }
  }

  rng.shuffle(edit site.modules)
  site
}

// What a browser would have in its cache: whether it's public, and each module at its version.
data Code { public: Bool, modules: List<(Text, Int)> }

fn code_of(bundle: BundleEntry, versions: Map<Text, Int>) -> Code {
  modules = bundle.modules.sorted().map(name => ("{name}", versions.get(name) else 0))
  Code { public: bundle.public, modules }
}

test "an id is kept exactly while its code is, and is never used again" (seed: u32) {
  var rng = random.new(seed), site = random_description(seed, :small), manifest = plan_afresh(site)
  var versions = Map<Text, Int>(), used = Set<Int>()
  for release in 1..=6 {
    cached = Map.of(manifest.bundles, bundle => (bundle.id, code_of(bundle, versions)))
    used.extend(cached.keys())
    site = changed(site, release, edit rng)
    for each in site.modules {
      if each.edited { versions[each.name] = release }
    }

    manifest = plan_after(read_back(manifest), site)
    for bundle in manifest.bundles {
      for id, code in cached {
        expect (bundle.id == id) == (code_of(bundle, versions) == code)
      }

      expect cached.has(bundle.id) or not used.has(bundle.id)
    }

    expect Set.of(manifest.bundles.map(bundle => bundle.id)).size == manifest.bundles.size
  }
}

fn expect_settled(manifest: Manifest, site: Description) {
  again = plan_after(read_back(manifest), unedited(site))
  expect again.bundles == manifest.bundles
  expect again.screens.map(each => each.bundles) == manifest.screens.map(each => each.bundles)
  expect again.next_id == (manifest.next_id else manifest.bundles.size)
}

test "planning a release against its own manifest changes no bundle and no id" (seed: u32) {
  var rng = random.new(seed), site = random_description(seed, :small), manifest = plan_afresh(site)
  for release in 1..=4 {
    site = changed(site, release, edit rng)
    manifest = plan_after(read_back(manifest), site)
    expect_settled(manifest, site)
  }
}

fn random_site(seed: u32, shape: Shape) -> Description {
  var site = random_description(seed, shape), rng = random.new(seed ^ 1)
  site.returning_percent = [0, 1, 10, 50, 90, 100][rng.below(6)]
  for edit each in site.modules { each.edited = rng.below(10) == 0 }
  site
}

test "replanning a first release, or one after a scattered release, changes no bundle and no id" (
  seed: u32,
) {
  site = random_site(seed, each(Shape.all))
  expect_settled(plan_afresh(site), site)
  expect_settled(plan_after(random_last(seed, App.new(site)), site), site)
}

// With the lists to prefetch, and with the screens' entries sorted by name.
fn plan_in_any_order(last: LastRelease?, description: Description) -> Manifest {
  var manifest = manifest_for(description, last, prefetch: 30)
  expect manifest.screens.map(each => each.name) == description.screens.map(each => each.name)
  manifest.screens.sort_by(each => each.name[..])
  manifest
}

test "the order of the screens changes nothing in a manifest but the order of its screens" (
  seed: u32,
) {
  // A small site's plans seldom depend on the order of the merges, but a crowded one's do.
  site = each(random_site(seed, :small), crowded_description(seed, visited_screens: 20))
  var reordered = copy site, rng = random.new(seed ^ 2)
  rng.shuffle(edit reordered.screens)
  expect plan_in_any_order(none, reordered) == plan_in_any_order(none, site)
  for last in [read_back(plan_afresh(site)), random_last(seed, App.new(site))] {
    expect plan_in_any_order(last, reordered) == plan_in_any_order(last, site)
  }
}

fn slow_kept_id(bundle: BundleEntry, last: LastRelease, site: Description) -> Int? {
  if site.modules.any(each => each.edited and bundle.modules.has(each.name)) { return none }
  last.bundles.first_where(earlier => {
    earlier.modules.sorted() == bundle.modules.sorted()
      and earlier.bytes == bundle.bytes
      and earlier.public == bundle.public
  })?.id
}

fn slow_figures(bundles: [BundleEntry], last: LastRelease, site: Description) -> Figures {
  var figures = Figures { bytes: 0, requests: 0, returning_bytes: 0, returning_requests: 0 }
  for visit in site.visits {
    opened = site.screens.filter(screen => visit.screens.has(screen.name))
    for bundle in bundles {
      if not opened.any(screen => screen.modules.any(name => bundle.modules.has(name))) { continue }
      figures.bytes += visit.count * bundle.bytes
      figures.requests += visit.count
      if slow_kept_id(bundle, last, site) is not none { continue }
      figures.returning_bytes += visit.count * bundle.bytes
      figures.returning_requests += visit.count
    }
  }

  figures
}

fn cost(bytes: Int, requests: Int, site: Description) -> i128 {
  i128(bytes) + i128(requests) * i128(site.request_cost)
}

fn slow_release_cost(figures: Figures, site: Description) -> i128 {
  percent = i128(site.returning_percent)
  percent * cost(figures.returning_bytes, figures.returning_requests, site)
    + (100 - percent) * cost(figures.bytes, figures.requests, site)
}

fn carried_bundles(last: LastRelease, site: Description) -> List<BundleEntry> {
  app = App.new(site)
  Comparison.run(app).carried_from(last).new_way.plan.bundles.map(bundle => BundleEntry {
    id: 0,
    public: bundle.is_public,
    bytes: bundle.bytes,
    modules: bundle.modules.map(member => app.modules[member].name),
  })
}

test "the figures, the choice and the ids agree with a slow model" (seed: u32) {
  site = random_site(seed, each(Shape.all))
  other_visits = plan_afresh(Description { ..site, visits: copy site.visits.last_items(1) })
  fresh = plan_afresh(site)
  for last in [random_last(seed, App.new(site)), read_back(other_visits)] {
    carried = carried_bundles(last, site)
    carried_plan = slow_figures(carried, last, site)
    fresh_plan = slow_figures(fresh.bundles, last, site)
    old_plan = fresh.replay.old_plan
    is_carried = slow_release_cost(carried_plan, site) <= slow_release_cost(fresh_plan, site)
      and carried_plan.bytes <= old_plan.bytes
      and cost(carried_plan.bytes, carried_plan.requests, site)
        <= cost(old_plan.bytes, old_plan.requests, site)

    var bundles = if is_carried { carried } else { copy fresh.bundles }, next_id = last.next_id
    for edit bundle in bundles {
      kept = slow_kept_id(bundle, last, site)
      bundle.id = kept else next_id
      if kept is none { next_id += 1 }
    }

    manifest = plan_after(last, site)
    choice: Choice = if is_carried { :carried } else { :fresh }
    expect manifest.release == Decision { choice, carried_plan, fresh_plan }
    expect manifest.bundles == bundles and manifest.next_id == next_id
  }
}
