// Where a piece is while it's busy.
import ../../share/demand { Load, Use }

pub table Stage | label: Str     | color: Literal {
  at_table      | "At the table" | "#3f7590"
  plating       | "Being plated" | "#dc9b3a"
  washing       | "Being washed" | "#a9cbd6"
}

// Gives none if the use doesn't hold any pieces in that minute.
pub fn stage_of(use: Use, minute: Int) -> Stage? {
  claim (result is none) == (use.busy_at(minute) == 0)
  claim if result is some(stage) { count_in(stage, use, minute) == use.count }

  Stage.all.first_where(it => during(use, it).busy_at(minute) > 0)
}

// How many are at that stage in each minute.
pub fn load_in(stage: Stage, uses: [Use]) -> Load {
  claim every minute: Int {
    result.at(minute) == uses.sum(use => count_in(stage, use, minute))
  }

  demand.load_of(uses.map(use => during(use, stage)))
}

// Each piece that's busy is at just one stage, so the stages add up to the chart's total.
pub proof fn stages_add_up(uses: [Use], minute: Int) {
  claim uses.sum(use => count_in(:plating, use, minute))
      + uses.sum(use => count_in(:at_table, use, minute))
      + uses.sum(use => count_in(:washing, use, minute))
    == uses.sum(use => use.busy_at(minute))
}

pub spec fn count_in(stage: Stage, use: Use, minute: Int) -> Int {
  now: Stage = if minute < use.served {
    :plating
  } else if minute < use.cleared {
    :at_table
  } else {
    :washing
  }

  if stage == now { use.busy_at(minute) } else { 0 }
}

// Narrows a use to the part of it that's spent in one stage.
fn during(use: Use, stage: Stage) -> Use {
  (from, until) = match stage {
    :plating => (use.plated, use.served)
    :at_table => (use.served, use.cleared)
    :washing => (use.cleared, use.washed)
  }

  Use { ..use, plated: from, served: from, cleared: until, washed: until }
}
