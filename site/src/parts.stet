// Small views that several screens use.
import icons { Icon }
import ../../share/model { Glaze, Part, Piece, Plan, Shape }

// Half the widths of the rim and the foot, and the heights of the wall and the foot.
data Profile { rim: Int, base: Int, wall: Int, foot: Int }

table profile(shape: Shape) -> Profile {
  :bowl       => Profile { rim: 38, base: 14, wall: 32, foot: 3 }
  :deep_bowl  => Profile { rim: 31, base: 13, wall: 44, foot: 3 }
  :cup        => Profile { rim: 21, base: 13, wall: 40, foot: 2 }
  :plate      => Profile { rim: 48, base: 28, wall: 13, foot: 1 }
  :deep_plate => Profile { rim: 45, base: 20, wall: 21, foot: 2 }
  :stand      => Profile { rim: 40, base: 11, wall: 15, foot: 18 }
}

// A drawing of a piece, seen from a little above.
pub view Pot(shape: Shape, glaze: Glaze, ...svg) {
  Profile { rim, base, wall, foot } = profile(shape)
  bottom = 62 - foot
  top = bottom - wall
  <svg class="pot" viewBox="-50 0 100 70" aria-hidden="true" ...>
    <ellipse class="shadow" cy="63" rx={base + 12} ry="4"/>
    <path
      class="clay"
      d="M{2 - base} {bottom - 4}L{-base} 62Q0 67 {base} 62L{base - 2} {bottom - 4}Z"
    />
    <path
      fill={glaze.color}
      d="M{-rim} {top}Q{2 - rim} {bottom - 3} {-base} {bottom}Q0 {bottom + 3} {base} {bottom}Q{rim - 2} {bottom - 3} {rim} {top}Z"
    />
    <ellipse fill={glaze.color} cy={top} rx={rim} ry={rim / 4}/>
    <ellipse class="rim" cy={top} rx={rim} ry={rim / 4}/>
    <ellipse class="well" cy={top + 1} rx={rim - 4} ry={rim / 4 - 2}/>
  </svg>
}

// A piece's drawing and name.
pub view PieceLabel(piece: Piece) {
  <span class="piece-label">
    <Pot shape={piece.details.shape} glaze={piece.details.glaze}/><span>{piece.details.name}</span>
  </span>
}

// A button that shows only an icon. `tip` is its tooltip, and it needs an aria-label too.
pub view IconButton(icon: icons.Drawing, tip: Literal, ...button) {
  <button class="ghost icon" data-tip={tip} ...><Icon name={icon}/></button>
}

// Stands where someone else's buttons would be.
pub view KeptBy(part: Part) {
  <span class="badge"><Icon name={icons.lock}/>"Kept by the {part.owner}"</span>
}

// Goes with the plan's figures, and names any courses that those leave out.
pub view UnplatedWarning(plan: Plan) {
  live names = plan.unplated_courses().map(course => course.details.name)

  if not @names.is_empty() {
    <p class="alert warning">
      "These figures leave out {@names.join(", ")}, for which the chef hasn't chosen a piece."
    </p>
  }
}

pub view FormButtons(accept: Str = "Save", on.cancel) {
  <footer>
    <button type="button" on.click={on.cancel()}>"Cancel"</button>
    <button class="primary">{accept}</button>
  </footer>
}
