// What some changes would do to the two figures. The page shows this beside Apply and Accept, and
// the server holds both buttons to it.
import ./commission { Totals }
import ./commission_spec
import ./model { Plan }
import ./trial { Change }
import ./trial_spec

// The commission and how many can't be made, as totals over all pieces.
pub data Figures { commission: Int, out_of_reach: Int }

pub spec fn Figures.are_true_of(self, plan: Plan) -> Bool {
  @commission == commission_spec.total_to_make(plan)
    and @out_of_reach == commission_spec.total_out_of_reach(plan)
}

// It has just these four numbers, so that an edit which moves none of them stops nobody.
pub data Effect { before: Figures, after: Figures }

pub spec fn Effect.is_true_of(self, plan: Plan, changes: [Change]) -> Bool {
  @before.are_true_of(plan) and @after.are_true_of(trial_spec.plan_after(changes, plan))
}

pub fn Effect.between(before: Totals, after: Totals) -> Effect {
  Effect {
    before: Figures { commission: before.commission, out_of_reach: before.out_of_reach },
    after: Figures { commission: after.commission, out_of_reach: after.out_of_reach },
  }
}

pub fn Effect.of(plan: Plan, changes: [Change]) -> Effect {
  claim if plan.has_distinct_ids() { result.is_true_of(plan, changes) }

  Effect.between(commission.totals_of(plan), commission.totals_of(trial.applied(plan, changes)))
}
