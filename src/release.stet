// Chooses between the carried plan and the fresh one, by what each costs when some of the visitors
// still have the last release's bundles.
import ./app { App }
import ./comparison { Candidate, Comparison }
import ./last { LastRelease }
import ./numbering { Numbering, kept_id }
import ./replay { replay_with_cache }

pub type Choice = carried | fresh

// A plan's replay, and then its replay as if every visitor were returning.
pub data Figures { bytes: Int, requests: Int, returning_bytes: Int, returning_requests: Int }

pub data Decision { choice: Choice, carried_plan: Figures, fresh_plan: Figures }

pub type Release {
  pub readonly decision: Decision,
  pub readonly comparison: Comparison,  // Its new plan is the carried one, if that was chosen.
  pub readonly numbering: Numbering,
}

pub fn Release.new(fresh: Comparison, last: LastRelease) -> Release {
  app = fresh.groups.app
  carried = fresh.carried_from(last)
  carried_plan = Figures.of(carried.new_way, last)
  fresh_plan = Figures.of(fresh.shipped_way(), last)
  is_carried = not carried.rejects_new_plan()
    and carried_plan.release_cost(app) <= fresh_plan.release_cost(app)

  comparison = if is_carried { carried } else { fresh }
  numbering = Numbering.new(comparison.shipped(), last)
  choice: Choice = if is_carried { :carried } else { :fresh }
  Release { decision: Decision { choice, carried_plan, fresh_plan }, comparison, numbering }
}

fn Figures.of(candidate: Candidate, last: LastRelease) -> Figures {
  plan = candidate.plan
  is_cached = List.filled_by(plan.bundles.size, number => kept_id(plan, number, last) is not none)
  returning = replay_with_cache(plan, is_cached)
  Figures {
    bytes: candidate.replay.bytes,
    requests: candidate.replay.requests,
    returning_bytes: returning.bytes,
    returning_requests: returning.requests,
  }
}

// A cost fits in an Int, but a hundred times one may not.
fn Figures.release_cost(self, app: App) -> i128 {
  usual = @bytes + app.request_cost * @requests
  returning = @returning_bytes + app.request_cost * @returning_requests
  i128(app.returning_percent) * i128(returning) + i128(100 - app.returning_percent) * i128(usual)
}
