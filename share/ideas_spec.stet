// The rules of What if, in the words of NOTES.md and with no shortcuts. Only proofs use this, so
// it's never built.
import ./commission_spec { total_out_of_reach, total_to_make }
import ./demand_spec { time_for }
import ./ideas { Idea }
import ./model { are_at_one_table, Party, Plan, Shape }
import ./trial { Change }
import ./trial_spec { plan_after }

// Serving a course on another piece of the same kind, or moving a table by 15 or 30 minutes, though
// not onto another of its sittings.
pub spec fn is_looked_at(change: Change, plan: Plan) -> Bool {
  trial_spec.fits(change, plan) and match change {
    :serve(_, from, to) => from != to and any current in plan.pieces {
      current.id == from and any other in plan.pieces {
        other.id == to and is_flat(other.details.shape) == is_flat(current.details.shape)
      }
    }
    :seat(id, from, to) => ((to.minute - from.minute).abs() is 15 | 30)
      and any party in plan.parties { party.id == id and is_table_free(party, to.minute, plan) }
    :wash(_, _) | :allow(_, _) => false
  }
}

spec fn is_flat(shape: Shape) -> Bool { shape is :plate | :deep_plate | :stand }

pub spec fn is_table_free(party: Party, from: Int, plan: Plan) -> Bool {
  meal = time_for(plan.courses)
  every other in plan.parties {
    if are_at_one_table(other, party) {
      from + meal <= other.details.seated.minute or other.details.seated.minute + meal <= from
    }
  }
}

// How many fewer there would be to make, over all the pieces.
pub spec fn fewer_by(change: Change, plan: Plan) -> Int {
  total_to_make(plan) - total_to_make(plan_after([change], plan))
}

// How many fewer there would be that can't be made.
pub spec fn rescued_by(change: Change, plan: Plan) -> Int {
  total_out_of_reach(plan) - total_out_of_reach(plan_after([change], plan))
}

pub spec fn is_worth_trying(change: Change, plan: Plan) -> Bool {
  rescued_by(change, plan) > 0 or (fewer_by(change, plan) > 0 and rescued_by(change, plan) >= 0)
}

// The best change leaves the fewest that can't be made, and then the smallest commission.
pub spec fn is_as_good(one: Change, other: Change, plan: Plan) -> Bool {
  rescued_by(one, plan) > rescued_by(other, plan)
    or (rescued_by(one, plan) == rescued_by(other, plan)
      and fewer_by(one, plan) >= fewer_by(other, plan))
}

// Trying it changes both totals by exactly what it says.
pub spec fn is_exact(idea: Idea, plan: Plan) -> Bool {
  idea.fewer == fewer_by(idea.change, plan) and idea.rescued == rescued_by(idea.change, plan)
}

// Each is a change that's looked at and worth trying, says just what it would do, and is the only
// one for its course or party.
pub spec fn are_sound(ideas: [Idea], plan: Plan) -> Bool {
  (every idea in ideas {
    is_looked_at(idea.change, plan) and is_worth_trying(idea.change, plan) and is_exact(idea, plan)
  }) and have_own_subjects(ideas)
}

pub spec fn have_own_subjects(ideas: [Idea]) -> Bool {
  every j in 0..ideas.size {
    every i in 0..j { ideas[i].change.subject() != ideas[j].change.subject() }
  }
}

// If the change ought to be found, there's an idea for its course or party that's at least as good.
pub spec fn is_covered(change: Change, ideas: [Idea], plan: Plan) -> Bool {
  not (is_looked_at(change, plan) and is_worth_trying(change, plan)) or any idea in ideas {
    idea.change.subject() == change.subject() and beats(idea, change, plan)
  }
}

// It's covered, or else its part has two ideas that are at least as good.
pub spec fn is_answered(change: Change, ideas: [Idea], plan: Plan) -> Bool {
  is_covered(change, ideas, plan) or any j in 0..ideas.size {
    any i in 0..j {
      beats(ideas[i], change, plan) and beats(ideas[j], change, plan)
    }
  }
}

pub spec fn beats(idea: Idea, change: Change, plan: Plan) -> Bool {
  idea.change.part() == change.part() and is_as_good(idea.change, change, plan)
}
