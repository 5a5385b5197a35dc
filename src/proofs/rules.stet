// Carries each of a plan's rules over from positions to names.
part of rules

pub proof fn rules_are_kept(comparison: Comparison, manifest: Manifest) {
  require manifest.is_of(comparison), manifest.ids().all_distinct(id => id)
  claim every description: Description {
    if comparison.old_way.plan.app.matches(description) { keeps_rules(manifest, description) }
  } by {
    rules_are_kept_for(description, comparison, manifest)
  }
}

proof fn rules_are_kept_for(description: Description, comparison: Comparison, manifest: Manifest) {
  require comparison.old_way.plan.app.matches(description)
  require manifest.is_of(comparison), manifest.ids().all_distinct(id => id)
  claim keeps_rules(manifest, description)

  plan = comparison.plan_to_ship()
  ids_are_known(manifest, plan, description)
  nothing_is_missing(manifest, plan, description)
  nothing_is_extra(manifest, plan, description)
  each_is_in_one_bundle(manifest, plan, description)
  nothing_is_exposed(manifest, plan, description)
  visits_fetch_the_same(manifest, plan, description)
  groups_are_kept(manifest, plan, description)
}

pub spec fn is_manifest_of(manifest: Manifest, plan: Plan, description: Description) -> Bool {
  plan.app.matches(description)
    and describes(manifest, plan)
    and manifest.ids().all_distinct(id => id)
}

proof fn ids_are_known(manifest: Manifest, plan: Plan, description: Description) {
  require is_manifest_of(manifest, plan, description)
  claim is_well_formed(manifest, description)
}

pub proof fn fetched_by_id(manifest: Manifest, plan: Plan, description: Description) {
  require is_manifest_of(manifest, plan, description)
  claim every at, fetched in plan.downloads {
    every number in 0..plan.bundles.size {
      fetches(manifest, at, number) == any each in fetched { each == number }
    }
  }
}

proof fn listed_by_name(manifest: Manifest, plan: Plan, description: Description) {
  require is_manifest_of(manifest, plan, description)
  claim every number, bundle in manifest.bundles {
    every at, each in description.modules {
      bundle.modules.has(each.name) == (plan.bundle_of[at] == number)
    }
  }

  counted_by_name(manifest, plan, description)
}

proof fn counted_by_name(manifest: Manifest, plan: Plan, description: Description) {
  require is_manifest_of(manifest, plan, description)
  claim every number, bundle in manifest.bundles {
    every at, each in description.modules {
      bundle.modules.count(name => name == each.name)
        == if plan.bundle_of[at] == number { 1 } else { 0 }
    }
  }

  prove every number, bundle in manifest.bundles {
    every at, each in description.modules {
      bundle.modules.count(name => name == each.name)
        == plan.bundles[number].modules.count(member => member == at)
    }
  } by {
    same_count(bundle.modules, plan.bundles[number].modules, each.name, at)
  }
}

proof fn same_count(names: [Text], members: [Size], wanted: Text, at: Int) {
  require names.size == members.size
  require every i, name in names { (name == wanted) == (members[i] == at) }
  claim names.count(name => name == wanted) == members.count(member => member == at)
}

proof fn needed_by_name(app: App, description: Description) {
  require app.matches(description)
  claim every at, screen in description.screens {
    every needed, each in description.modules {
      screen.modules.has(each.name) == any listed in app.screens[at].needs { listed == needed }
    }
  }
}

proof fn nothing_is_missing(manifest: Manifest, plan: Plan, description: Description) {
  require is_manifest_of(manifest, plan, description)
  claim nothing_missing(manifest, description)

  fetched_by_id(manifest, plan, description)
  listed_by_name(manifest, plan, description)
  prove every at, screen in plan.app.screens {
    every needed in screen.needs {
      fetches(manifest, at, plan.bundle_of[needed])
        and manifest.bundles[plan.bundle_of[needed]].modules.has(description.modules[needed].name)
    }
  }
}

proof fn nothing_is_extra(manifest: Manifest, plan: Plan, description: Description) {
  require is_manifest_of(manifest, plan, description)
  claim nothing_extra(manifest, description)

  fetched_by_id(manifest, plan, description)
  needed_by_name(plan.app, description)
  prove every at, screen in plan.app.screens {
    every number, bundle in manifest.bundles {
      if fetches(manifest, at, number) {
        any needed in screen.needs {
          bundle.modules.has(description.modules[needed].name)
            and description.screens[at].modules.has(description.modules[needed].name)
        }
      }
    }
  }
}

proof fn each_is_in_one_bundle(manifest: Manifest, plan: Plan, description: Description) {
  require is_manifest_of(manifest, plan, description)
  claim one_bundle_each(manifest, description)

  counted_by_name(manifest, plan, description)
  prove every at, each in description.modules {
    manifest.bundles.sum(bundle => bundle.modules.count(name => name == each.name)) == 1
  } by {
    sum_differs_at(
      manifest.bundles,
      plan.bundle_of[at],
      bundle => bundle.modules.count(name => name == each.name),
      _ => 0,
    )
  }
}

proof fn nothing_is_exposed(manifest: Manifest, plan: Plan, description: Description) {
  require is_manifest_of(manifest, plan, description)
  claim nothing_exposed(manifest, description)

  // What's fetched, what's listed and what's public are each the same by name as by position.
  fetched_by_id(manifest, plan, description)
  listed_by_name(manifest, plan, description)
  prove every at, each in description.modules {
    has_public_user(plan.app.screens, at) == description.is_public(each.name)
  }
}

proof fn visits_fetch_the_same(manifest: Manifest, plan: Plan, description: Description) {
  require is_manifest_of(manifest, plan, description)
  claim description.visits.sum(visit => visit_bytes(manifest, visit))
    == bytes_fetched(plan, plan.app.visits)
  claim description.visits.sum(visit => visit_requests(manifest, visit))
    == requests_made(plan, plan.app.visits)

  fetched_by_id(manifest, plan, description)
  cache = empty_cache(plan)
  prove every at, visit in description.visits {
    visit_bytes(manifest, visit)
        == bytes_for_visit(plan, plan.app.visits[at], cache, plan.bundles.size)
      and visit_requests(manifest, visit)
        == requests_for_visit(plan, plan.app.visits[at], cache, plan.bundles.size)
  } by {
    prove every screen, entry in manifest.screens {
      visit.screens.has(entry.name)
        == any opened in plan.app.visits[at].screens { opened == screen }
    }

    prove every number in 0..plan.bundles.size {
      is_opened(manifest, visit, number) == misses_cache(plan, plan.app.visits[at], cache, number)
    }
  }

  prove every n in 0..=description.visits.size {
    description.visits[..n].sum(visit => visit_bytes(manifest, visit))
      == bytes_fetched(plan, plan.app.visits[..n])
  }

  prove every n in 0..=description.visits.size {
    description.visits[..n].sum(visit => visit_requests(manifest, visit))
      == requests_made(plan, plan.app.visits[..n])
  }
}

proof fn groups_are_kept(manifest: Manifest, plan: Plan, description: Description) {
  require is_manifest_of(manifest, plan, description), keeps_groups(plan)
  claim groups_stay_together(manifest, description)

  listed_by_name(manifest, plan, description)
  prove every a, this in description.modules {
    every b, that in description.modules {
      if every screen in description.screens {
        screen.modules.has(this.name) == screen.modules.has(that.name)
      } {
        have_same_users(plan.app.screens, a, b) and plan.bundle_of[a] == plan.bundle_of[b]
      }
    }
  }
}
