// The rule of the first grouping: modules go together when the same screens need them. Nothing is
// proved about the Rust module that makes it, so its answer is checked here.
import ./app { App, Screen }
import ./plan { Plan }

pub spec fn have_same_users(screens: [Screen], a: Int, b: Int) -> Bool {
  every screen in screens {
    (any each in screen.needs { each == a }) == (any each in screen.needs { each == b })
  }
}

// Merging may add to a group of the first grouping, but never splits one.
pub spec fn keeps_groups(plan: Plan) -> Bool {
  every a, holder in plan.bundle_of {
    every b, other in plan.bundle_of {
      if have_same_users(plan.app.screens, a, b) { holder == other }
    }
  }
}

// Whether two modules share a bundle exactly when the same screens need them.
pub fn is_grouped_by_users(plan: Plan) -> Bool {
  claim result == every a, holder in plan.bundle_of {
    every b, other in plan.bundle_of {
      (holder == other) == have_same_users(plan.app.screens, a, b)
    }
  }

  users = list_users(plan.app)
  determines(users, plan.bundle_of) and determines(plan.bundle_of, users)
}

// Returns, for each module, the screens that need it.
fn list_users(app: App) -> List<List<Size>> {
  claim result.size == app.modules.size
  claim every a, these in result {
    every b, those in result { (these == those) == have_same_users(app.screens, a, b) }
  }

  var users = List.filled(app.modules.size, List<Size>())
  for at, screen in app.screens {
    invariant every listed in users {
      every user in listed { user < at }
    }

    invariant every a, these in users {
      every b, those in users { (these == those) == have_same_users(app.screens[..at], a, b) }
    }

    add_user(edit users, at, screen.needs)
  }

  users
}

fn add_user(edit users: [List<Size>], screen: Size, needs: [Size]) {
  proved require needs.all_distinct(needed => needed)
  claim every at, listed in users {
    listed
      == if any each in needs { each == at } { (old users)[at] + [screen] } else { (old users)[at] }
  }

  for needed in needs { users[needed].push(screen) }
}

// Whether equal keys always have equal values.
fn determines<K: Key + Copy, V: Equal>(keys: [K], values: [V]) -> Bool {
  require keys.size == values.size
  claim result == every a in 0..keys.size {
    every b in 0..keys.size {
      if keys[a] == keys[b] { values[a] == values[b] }
    }
  }

  var first_with = Map<K, Size>()
  for at, key in keys {
    invariant every seen, first in first_with { first < at and keys[first] == seen }
    invariant every done in 0..at {
      first_with.get(keys[done]) is some(first) and first < at and values[first] == values[done]
    }

    first = first_with.get_or_insert(key, at)
    if values[first] != values[at] { return false }
  }

  true
}
