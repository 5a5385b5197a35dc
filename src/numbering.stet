// Gives a plan's bundles their ids. A browser caches a bundle by its id, so only an unchanged
// bundle may keep one.
import ./app { Amount }
import ./last { LastBundle, LastRelease, id_after }
import ./plan { Plan }

pub data Numbering { ids: List<Amount>, next_id: Amount }

// The bundle has just the modules that the earlier one had, its size and its kind, and no edits.
pub spec fn is_same(plan: Plan, number: Int, earlier: LastBundle) -> Bool {
  0 <= number < plan.bundles.size
    and plan.bundles[number].is_public == earlier.public
    and plan.bundles[number].bytes == earlier.bytes
    and (every member in plan.bundles[number].modules {
      earlier.modules.has(plan.app.modules[member].name) and not plan.app.modules[member].edited
    })
    and every name in earlier.modules {
      any member in plan.bundles[number].modules { plan.app.modules[member].name == name }
    }
}

pub spec fn is_unchanged(plan: Plan, number: Int, last: LastRelease) -> Bool {
  any earlier in last.bundles { is_same(plan, number, earlier) }
}

// How many of the bundles before `end` need a new id.
spec fn changed_before(plan: Plan, end: Int, last: LastRelease) -> Int {
  range_list(0, end).count(number => not is_unchanged(plan, number, last))
}

pub spec fn Numbering.is_of(self, plan: Plan, last: LastRelease) -> Bool {
  @ids.size == plan.bundles.size
    and @ids.all_distinct(id => id)
    and @next_id == last.next_id + changed_before(plan, @ids.size, last)
    and every number, id in @ids {
      id < @next_id
        and (every earlier in last.bundles { (id == earlier.id) == is_same(plan, number, earlier) })
        and (is_unchanged(plan, number, last)
          or id == last.next_id + changed_before(plan, number, last))
    }
}

// Unchanged bundles keep their ids, and the others get new ones, in order.
pub fn Numbering.new(plan: Plan, last: LastRelease) -> Numbering {
  claim succeeds
    == (last.next_id + changed_before(plan, plan.bundles.size, last) <= Int.max_value())
  claim if succeeds { result.is_of(plan, last) }

  var ids = List<Amount>(), next_id = last.next_id
  for number in 0..plan.bundles.size {
    invariant ids.size == number and ids.all_distinct(id => id)
    invariant next_id == last.next_id + changed_before(plan, number, last)
    invariant every done, id in ids {
      id < next_id
        and (every earlier in last.bundles { (id == earlier.id) == is_same(plan, done, earlier) })
        and (is_unchanged(plan, done, last)
          or id == last.next_id + changed_before(plan, done, last))
    }

    if kept_id(plan, number, last) is some(id) {
      // Two bundles can't both be the same as one earlier bundle, since they share no module.
      prove every done, other in ids { other != id } by { one_heir(plan, done, number, last) }
      ids.push(id)
    } else {
      ids.push(next_id)
      next_id = id_after(next_id)
    }
  }

  Numbering { ids, next_id }
}

// Returns the bundle's id in the last release, if it's unchanged.
pub fn kept_id(plan: Plan, number: Size, last: LastRelease) -> Amount? {
  require number < plan.bundles.size
  claim (result is not none) == is_unchanged(plan, number, last)
  claim every earlier in last.bundles { (result == earlier.id) == is_same(plan, number, earlier) }

  bundle = plan.bundles[number]
  names: List<Text> = bundle.modules.map(member => plan.app.modules[member].name)
  holder = try last.holder_of(names[0])
  earlier = last.bundles[holder]
  if earlier.public != bundle.is_public or earlier.bytes != bundle.bytes { return none }
  if bundle.modules.any(member => plan.app.modules[member].edited) { return none }
  if names.any(name => last.holder_of(name) != holder) { return none }

  // Neither list repeats a name, so they have the same names exactly if they're of one size.
  prove names.all_distinct(name => name)
  proof pigeonhole(names, name => name, earlier.modules)
  prove if every name in earlier.modules { names.has(name) } {
    earlier.modules.size <= names.size
  } by {
    pigeonhole(earlier.modules, name => name, names)
  }

  if names.size == earlier.modules.size { earlier.id } else { none }
}

proof fn one_heir(plan: Plan, a: Int, b: Int, last: LastRelease) {
  require 0 <= a < b < plan.bundles.size
  claim every earlier in last.bundles {
    not (is_same(plan, a, earlier) and is_same(plan, b, earlier))
  }

  first = plan.bundles[a].modules[0]
  prove plan.bundle_of[first] == a
}
