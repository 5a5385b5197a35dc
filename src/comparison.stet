// Makes the old plan and the new one, replays both, and decides which of them ships.
import ./app { App, Screen }
import ./grouping { is_grouped_by_users, keeps_groups }
import ./homes { join_by_home }
import ./last { LastRelease }
import ./merging
import ./old_bundler { Group, OldBundler }
import ./plan { BadProposal, Plan, groups_alike }
import ./replay { Replay, bytes_fetched, cost_of }

// A plan that could ship, and its replay.
pub type Candidate { pub readonly plan: Plan, pub readonly replay: Replay }
  claim every fetched in @plan.downloads { fetched.size <= @plan.app.request_limit }
  claim keeps_groups(@plan)
  claim @replay.is_of(@plan)

fn Candidate.new(take plan: Plan) -> Candidate {
  proved require keeps_groups(plan)
  claim if succeeds { identical(result.plan, old plan) }

  if plan.downloads.any(fetched => fetched.size > plan.app.request_limit) {
    fail BadProposal.over_limit
  }

  replay = Replay.of(plan)
  Candidate { plan, replay }
}

fn Candidate.cost(self) -> Int {
  claim result == cost_of(@plan)

  @replay.totals.cost(@plan.app.request_cost)
}

pub type Comparison {
  pub readonly groups: Plan,  // The first grouping.
  pub readonly old_way: Candidate,
  pub readonly new_way: Candidate,
}
  claim identical(@old_way.plan.app, @new_way.plan.app)
  claim identical(@old_way.plan.app, @groups.app) and keeps_groups(@groups)

pub fn Comparison.run(app: App) -> Comparison {
  claim if succeeds { identical(result.old_way.plan.app, app) }

  // The two plans aren't mixed up, and both start from the first grouping.
  claim if succeeds {
    any old_plan(_) returned plan { identical(result.old_way.plan, plan) }
  }

  claim if succeeds {
    any new_plan(_, _) returned plan { identical(result.new_way.plan, plan) }
  }

  claim if succeeds { is_grouped_by_users(result.groups) }
  claim before old_plan(start) { is_grouped_by_users(start) }
  claim before new_plan(start, _) { is_grouped_by_users(start) }

  groups = first_grouping(app)
  old_way = Candidate.new(old_plan(groups))
  new_way = Candidate.new(new_plan(groups, old_way.replay.totals.bytes))
  Comparison { groups, old_way, new_way }
}

// The same comparison, with the plan that's carried over from the last release as its new plan.
pub fn Comparison.carried_from(take self, last: LastRelease) -> Comparison {
  claim if succeeds { identical(result.old_way, old @old_way) }
  claim if succeeds {
    any carried_plan(start, earlier) returned plan {
      identical(start, old @groups)
        and identical(earlier, last)
        and identical(result.new_way.plan, plan)
    }
  }

  new_way = Candidate.new(carried_plan(@groups, last))
  Comparison { ..self, new_way }
}

fn first_grouping(app: App) -> Plan {
  claim if succeeds { identical(result.app, app) and keeps_groups(result) }
  claim if succeeds { is_grouped_by_users(result) }

  needs = app.screens.map(screen => screen.needs)
  groups = Plan.new(app, OldBundler.group(app.modules.size, needs))
  if not is_grouped_by_users(groups) { fail BadProposal.misgroups }
  groups
}

fn old_plan(take groups: Plan) -> Plan {
  proved require keeps_groups(groups)
  claim if succeeds {
    identical(result.app, old groups.app) and keeps_groups(result)
  }

  // The Rust module is told the real groups, the real limit, and each screen's groups in the order
  // of the screens' names. The plan has just its merges.
  claim before OldBundler.merge_smallest(told, downloads, limit) {
    limit == (old groups).app.request_limit
      and (any order: List<Size> {
        is_name_order(order, (old groups).app.screens)
          and downloads == order.map(at => (old groups).downloads[at])
      })
      and told.size == (old groups).bundles.size
      and every number, bundle in (old groups).bundles {
        told[number].bytes == bundle.bytes and told[number].is_public == bundle.is_public
      }
  }

  claim if succeeds {
    any OldBundler.merge_smallest(_, _, _) returned labels {
      labels.size == (old groups).bundles.size
        and groups_alike(result.bundle_of, (old groups).bundle_of.map(number => labels[number]))
    }
  }

  sizes = groups.bundles.map(bundle => Group { bytes: bundle.bytes, is_public: bundle.is_public })
  by_name = name_order(groups.app.screens).map(at => groups.downloads[at])
  groups.merged(OldBundler.merge_smallest(sizes, by_name, groups.app.request_limit))
}

// The list has each screen's position once, and their names ascend.
spec fn is_name_order(order: [Size], screens: [Screen]) -> Bool {
  order.size == screens.size
    and (every at in order { at < screens.size })
    and (every at in 0..screens.size { order.has(at) })
    and every i in 1..order.size { screens[order[i - 1]].name <= screens[order[i]].name }
}

// Names are compared byte by byte. No two are the same, so the order given never breaks a tie.
fn name_order(screens: [Screen]) -> List<Size> {
  claim is_name_order(result, screens)

  List.filled_by(screens.size, at => Size(at)).sorted_by(at => screens[at].name[..])
}

// Requests are only saved with bytes that the old plan fetched anyway, and never at a higher cost,
// so that saving them is never the reason for a rejection.
fn new_plan(take groups: Plan, old_bytes: Int) -> Plan {
  proved require keeps_groups(groups)
  claim if succeeds {
    identical(result.app, old groups.app) and keeps_groups(result)
  }

  fitted = groups.merged(merging.meet_limit(groups))
  fitted.merged(merging.save_requests(fitted, old_bytes - Replay.of(fitted).totals.bytes))
}

fn carried_plan(take groups: Plan, last: LastRelease) -> Plan {
  proved require keeps_groups(groups)
  claim if succeeds {
    identical(result.app, old groups.app) and keeps_groups(result)
  }

  joined = groups.merged(join_by_home(groups, last))
  joined.merged(merging.meet_limit(joined))
}

pub spec fn Comparison.is_new_plan_worse(self) -> Bool {
  bytes_fetched(@new_way.plan, @new_way.plan.app.visits)
      > bytes_fetched(@old_way.plan, @old_way.plan.app.visits)
    or cost_of(@new_way.plan) > cost_of(@old_way.plan)
}

// The plan that the claims say has to ship. The code gets it from `shipped`, with its replay.
pub spec fn Comparison.plan_to_ship(self) -> Plan {
  if @is_new_plan_worse() { @old_way.plan } else { @new_way.plan }
}

pub fn Comparison.rejects_new_plan(self) -> Bool {
  claim result == @is_new_plan_worse()

  @new_way.replay.totals.bytes > @old_way.replay.totals.bytes or @new_way.cost() > @old_way.cost()
}

pub fn Comparison.shipped(self) -> read Candidate {
  claim identical(result.plan, @plan_to_ship())

  // Whatever ships, the visitors are no worse off than they were.
  claim bytes_fetched(result.plan, result.plan.app.visits)
    <= bytes_fetched(@old_way.plan, result.plan.app.visits)
  claim cost_of(result.plan) <= cost_of(@old_way.plan)

  if @rejects_new_plan() { @old_way } else { @new_way }
}
