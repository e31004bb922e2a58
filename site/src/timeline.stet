// One party's meal as a bar, with each course in the glaze of its piece.
import icons { Icon }
import ../../share/clock { clock_time }
import ../../share/demand
import ../../share/model { Party, Plan }
import ./plot { Frame }

// Covers every party's meal in these plans.
pub fn frame_for(plans: [Plan]) -> Frame {
  first = plans.flat_map(plan => plan.parties.map(party => Int(party.details.seated.minute)))
  last = plans.flat_map(
    plan => plan.parties.map(party => party.details.seated.minute + plan.meal_minutes())
  )
  start = first.min() else 0
  Frame { first: start, end: max(start + 1, last.max() else 0), top: 1, step: 1 }
}

pub view TakenWarning(plan: Plan, party: Party) {
  if plan.is_table_taken(party) {
    <span
      class="badge warning taken"
      role="img"
      tabindex="0"
      aria-label="Still in use"
      data-tip="The earlier party is still at this table."
    >
      <Icon name={icons.triangle_alert}/>
    </span>
  }
}

// `party` is a position in the plan.
pub view MealBar(plan: Plan, party: Int, frame: Frame) {
  seated = plan.parties.get(party)?.details.seated.minute else return
  leaves = seated + plan.meal_minutes()

  <svg
    class="meal"
    viewBox="{frame.first} 0 {frame.end - frame.first} 1"
    preserveAspectRatio="none"
    role="img"
    aria-label="From {clock_time(seated)} to {clock_time(leaves)}"
  >
    <rect class="seated" x={seated} width={leaves - seated} y="0.4" height="0.2"/>
    for piece in plan.pieces {
      for use in demand.uses_by(plan, party, piece.id) key use.course {
        <rect
          x={use.served}
          width={use.cleared - use.served}
          height="1"
          fill={piece.details.glaze.color}
        >
          <title>
            "{plan.courses[use.course].details.name} at {clock_time(use.served)}: {use.count} × {piece.details.name}"
          </title>
        </rect>
      }
    }
  </svg>
}

pub view GlazeKey(plan: Plan) {
  <ul class="key">
    for piece in plan.pieces if plan.courses.any(course => course.details.piece_id == piece.id) {
      <li>
        <span class="swatch" style.background-color={piece.details.glaze.color}></span>
        {piece.details.name}
      </li>
    }
  </ul>
}
