// The four things that can be tried. Each control shows the tried plan, and reports a change.
import icons
import ../../share/model { Party, Plan }
import ../../share/trial { Change }
import ./parts { IconButton, Pot }
import ./timeline { MealBar, TakenWarning }

pub view ReuseControls(saved: Plan, tried: Plan, on.try: Change) {
  <section class="card">
    <h2>"Reuse a piece"</h2>
    <ul class="levers">
      for course in tried.courses {
        chosen = course.details.piece_id
        <li class.changed={saved.course(course.id)?.details != course.details}>
          <span class="lever-name">{course.details.name}</span>
          if tried.piece(chosen) is some(piece) {
            <Pot shape={piece.details.shape} glaze={piece.details.glaze}/>
          }
          <select
            aria-label="Piece for {course.details.name}"
            value={chosen else ""}
            on.change={on.try(:serve(course.id, chosen, value))}
          >
            if chosen is none { <option value="">"Not chosen yet"</option> }
            for piece in tried.pieces { <option value={piece.id}>{piece.details.name}</option> }
          </select>
        </li>
      }
    </ul>
  </section>
}

pub view StaggerControls(saved: Plan, tried: Plan, on.try: Change) {
  live frame = timeline.frame_for([saved, tried])

  <section class="card">
    <h2>"Stagger a table"</h2>
    <ul class="levers">
      for position, party in tried.parties {
        planned = saved.party(party.id) else continue
        <li class.changed={planned != party}>
          <span class="lever-name">
            {party.details.name} <small>" for {party.details.guests}"</small>
            <TakenWarning plan={tried} party={party}/>
          </span>
          <MealBar plan={tried} party={position} frame={@frame}/>
          <TimeStepper party={party} label={planned.label()} on.try={on.try(value)}/>
        </li>
      }
    </ul>
  </section>
}

const nudge_minutes = 5

view TimeStepper(party: Party, label: Str, on.try: Change) {
  fn nudge(minutes: Int) {
    seated = party.details.seated
    if seated.shifted(minutes) is some(moved) { on.try(:seat(party.id, seated, moved)) }
  }

  <span class="stepper">
    <IconButton
      icon={icons.chevron_left}
      tip="Earlier"
      aria-label="Earlier: {label}"
      on.click={nudge(-nudge_minutes)}
    />
    <output>"{party.details.seated}"</output>
    <IconButton
      icon={icons.chevron_right}
      tip="Later"
      aria-label="Later: {label}"
      on.click={nudge(nudge_minutes)}
    />
  </span>
}

pub view WashingControl(saved: Plan, tried: Plan, on.try: Change) {
  <section class="card">
    <h2>"Wash faster, or slower"</h2>
    <ul class="levers">
      <li class.changed={saved.washing != tried.washing}>
        <input
          type="range"
          aria-label="Washing time"
          min="0"
          max={(2 * saved.washing).clamp(45, 240)}
          value={tried.washing}
          on.input={on.try(:wash(tried.washing, value))}
        />
        <output>"{tried.washing} min"</output>
      </li>
    </ul>
  </section>
}

pub view AllowanceControl(saved: Plan, tried: Plan, on.try: Change) {
  live with_own = tried.parties.count(party => party.details.allowance is not none)

  <section class="card">
    <h2>"Allow for late parties"</h2>
    <ul class="levers">
      <li class.changed={saved.allowance != tried.allowance}>
        <input
          type="range"
          aria-label="Usual allowance"
          min="0"
          max={model.max_allowance}
          value={tried.allowance}
          on.input={on.try(:allow(tried.allowance, value))}
        />
        <output>"{tried.allowance} min"</output>
      </li>
    </ul>
    if @with_own > 0 {
      <p class="muted">
        "This leaves out {@with_own.with_noun("party with its", "parties with their")} own allowance."
      </p>
    }
  </section>
}
