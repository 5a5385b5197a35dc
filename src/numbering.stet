// Gives a plan's bundles their ids. A browser caches a bundle by its id, so only an unchanged
// bundle may keep one.
import ./app { Amount, App }
import ./last { LastRelease, id_after }
import ./plan { Bundle, Plan }

pub data Numbering { ids: List<Amount>, next_id: Amount }

// Unchanged bundles keep their ids, and the others get new ones, in order.
pub fn Numbering.new(plan: Plan, last: LastRelease) -> Numbering {
  var ids = List<Amount>(), next_id = last.next_id
  for kept in kept_ids(plan, last) {
    if kept is some(id) {
      ids.push(id)
    } else {
      ids.push(next_id)
      next_id = id_after(next_id)
    }
  }

  Numbering { ids, next_id }
}

// Returns, for each bundle, its id in the last release if it's unchanged.
pub fn kept_ids(plan: Plan, last: LastRelease) -> List<Amount?> {
  plan.bundles.map(bundle => kept_id(bundle, plan.app, last))
}

fn kept_id(bundle: Bundle, app: App, last: LastRelease) -> Amount? {
  holder = try last.holder_of(app.modules[bundle.modules[0]].name)
  earlier = last.bundles[holder]
  is_unchanged = earlier.public == bundle.is_public
    and earlier.bytes == bundle.bytes
    and earlier.modules.size == bundle.modules.size
    and bundle.modules.all(member => {
      not app.modules[member].edited and last.holder_of(app.modules[member].name) == holder
    })

  if is_unchanged { earlier.id } else { none }
}
