// Chooses between the carried plan and the fresh one, by what each costs when some of the visitors
// still have the last release's bundles.
import ./app { App }
import ./comparison { Candidate, Comparison }
import ./last { LastRelease }
import ./numbering { Numbering, is_unchanged, kept_id }
import ./plan { Plan }
import ./replay { Replay, Totals, bytes_fetched, requests_made, uncached_bytes, uncached_requests }

pub type Choice = carried | fresh

// A plan's replay, and then its replay as if every visitor were returning. They're two Totals, laid
// out flat because the manifest prints them so.
pub data Figures { bytes: Int, requests: Int, returning_bytes: Int, returning_requests: Int }

fn Figures.usual(self) -> Totals { Totals { bytes: @bytes, requests: @requests } }

fn Figures.returning(self) -> Totals {
  Totals { bytes: @returning_bytes, requests: @returning_requests }
}

pub spec fn Figures.is_of(self, plan: Plan, last: LastRelease) -> Bool {
  @bytes == bytes_fetched(plan, plan.app.visits)
    and @requests == requests_made(plan, plan.app.visits)
    and @returning_bytes == uncached_bytes(plan, plan.app.visits, unchanged_bundles(plan, last))
    and @returning_requests
      == uncached_requests(plan, plan.app.visits, unchanged_bundles(plan, last))
}

spec fn unchanged_bundles(plan: Plan, last: LastRelease) -> [Bool] {
  range_list(0, plan.bundles.size).map(number => is_unchanged(plan, number, last))
}

pub spec fn Figures.weighed(self, percent: Int, request_cost: Int) -> Int {
  percent * (@returning_bytes + request_cost * @returning_requests)
    + (100 - percent) * (@bytes + request_cost * @requests)
}

pub data Decision { choice: Choice, carried_plan: Figures, fresh_plan: Figures }

pub type Release {
  pub readonly decision: Decision,
  pub readonly comparison: Comparison,  // Its new plan is the carried one, if that was chosen.
  pub readonly numbering: Numbering,
}

// Each plan's figures stand under its own name, the right one ships, and its ids are right.
pub spec fn Release.is_between(
  self,
  carried: Comparison,
  fresh: Comparison,
  last: LastRelease,
) -> Bool {
  app = fresh.old_way.plan.app
  identical(carried.old_way, fresh.old_way)
    and @decision.carried_plan.is_of(carried.new_way.plan, last)
    and @decision.fresh_plan.is_of(fresh.plan_to_ship(), last)
    and (@decision.choice is :carried)
      == (not carried.is_new_plan_worse()
        and @decision.carried_plan.weighed(app.returning_percent, app.request_cost)
          <= @decision.fresh_plan.weighed(app.returning_percent, app.request_cost))
    and identical(@comparison, if @decision.choice is :carried { carried } else { fresh })
    and @numbering.is_of(@comparison.plan_to_ship(), last)
}

pub fn Release.new(take fresh: Comparison, last: LastRelease) -> Release {
  claim if succeeds {
    any Comparison.carried_from(base, earlier) returned carried {
      identical(base, old fresh)
        and identical(earlier, last)
        and result.is_between(carried, old fresh, last)
    }
  }

  app = fresh.groups.app
  carried = fresh.carried_from(last)
  carried_plan = Figures.of(carried.new_way, last)
  fresh_plan = Figures.of(fresh.shipped(), last)
  is_carried = not carried.rejects_new_plan()
    and carried_plan.release_cost(app) <= fresh_plan.release_cost(app)

  comparison = if is_carried { carried } else { fresh }
  numbering = Numbering.new(comparison.shipped().plan, last)
  choice: Choice = if is_carried { :carried } else { :fresh }
  Release { decision: Decision { choice, carried_plan, fresh_plan }, comparison, numbering }
}

fn Figures.of(candidate: Candidate, last: LastRelease) -> Figures {
  claim result.is_of(candidate.plan, last)

  plan = candidate.plan
  is_cached = List.filled_by(plan.bundles.size, number => kept_id(plan, number, last) is not none)
  prove is_cached == unchanged_bundles(plan, last)
  returning = Replay.with_cache(plan, is_cached).totals
  Figures {
    bytes: candidate.replay.totals.bytes,
    requests: candidate.replay.totals.requests,
    returning_bytes: returning.bytes,
    returning_requests: returning.requests,
  }
}

// A cost fits in an Int, but a hundred times one may not.
fn Figures.release_cost(self, app: App) -> i128 {
  claim result == @weighed(app.returning_percent, app.request_cost)

  usual = @usual().cost(app.request_cost)
  returning = @returning().cost(app.request_cost)
  i128(app.returning_percent) * i128(returning) + i128(100 - app.returning_percent) * i128(usual)
}
