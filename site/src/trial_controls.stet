// The four things that can be tried. Each control shows the tried plan, and reports a change.
import icons
import ../../share/model { Party, Plan }
import ../../share/trial { Change }
import ./parts { IconButton, Pot }
import ./timeline { MealBar, TakenWarning }

pub view ReuseControls(saved: Plan, tried: Plan, on.try: Change) {
  <section class="card">
    <h2>"Reuse a piece"</h2>
    <ul class="levers">
      for course in tried.courses {
        chosen = course.details.piece_id
        <li class.changed={saved.course(course.id)?.details != course.details}>
          <span class="lever-name">{course.details.name}</span>
          if tried.piece(chosen) is some(piece) {
            <Pot shape={piece.details.shape} glaze={piece.details.glaze}/>
          }
          <select
            aria-label="Piece for {course.details.name}"
            value={chosen else ""}
            on.change={on.try(:serve(course.id, chosen, value))}
          >
            if chosen is none { <option value="">"Not chosen yet"</option> }
            for piece in tried.pieces { <option value={piece.id}>{piece.details.name}</option> }
          </select>
        </li>
      }
    </ul>
  </section>
}

pub view StaggerControls(saved: Plan, tried: Plan, on.try: Change) {
  live frame = timeline.frame_for([saved, tried])

  <section class="card">
    <h2>"Stagger a table"</h2>
    <ul class="levers">
      for position, party in tried.parties {
        planned = saved.party(party.id) else continue
        <li class.changed={planned != party}>
          <span class="lever-name">
            {party.details.name} <small>" for {party.details.guests}"</small>
            <TakenWarning plan={tried} party={party}/>
          </span>
          <MealBar plan={tried} party={position} frame={@frame}/>
          <TimeStepper party={party} label={planned.label()} on.try={on.try(value)}/>
        </li>
      }
    </ul>
  </section>
}

const nudge_minutes = 5

view TimeStepper(party: Party, label: Str, on.try: Change) {
  fn nudge(minutes: Int) {
    seated = party.details.seated
    if seated.shifted(minutes) is some(moved) { on.try(:seat(party.id, seated, moved)) }
  }

  <span class="stepper">
    <IconButton
      icon={icons.chevron_left}
      tip="Earlier"
      aria-label="Earlier: {label}"
      on.click={nudge(-nudge_minutes)}
    />
    <output>"{party.details.seated}"</output>
    <IconButton
      icon={icons.chevron_right}
      tip="Later"
      aria-label="Later: {label}"
      on.click={nudge(nudge_minutes)}
    />
  </span>
}

pub view WashingControl(saved: Plan, tried: Plan, on.try: Change) {
  <section class="card">
    <h2>"Wash faster, or slower"</h2>
    <MinutesSlider
      label="Washing time"
      saved={saved.washing}
      tried={tried.washing}
      highest={(2 * saved.washing).clamp(45, 240)}
      on.slide={on.try(:wash(tried.washing, value))}
    />
  </section>
}

pub view AllowanceControl(saved: Plan, tried: Plan, on.try: Change) {
  live with_own = tried.parties.count(party => party.details.allowance is not none)

  <section class="card">
    <h2>"Allow for late parties"</h2>
    <MinutesSlider
      label="Usual allowance"
      saved={saved.allowance}
      tried={tried.allowance}
      highest={model.max_allowance}
      on.slide={on.try(:allow(tried.allowance, value))}
    />
    if @with_own > 0 {
      <p class="muted">
        "This leaves out {@with_own.with_noun("party with its", "parties with their")} own allowance."
      </p>
    }
  </section>
}

view MinutesSlider(label: Str, saved: Int, tried: Int, highest: Int, on.slide: Int) {
  <ul class="levers">
    <li class.changed={saved != tried}>
      <input
        type="range"
        aria-label={label}
        min="0"
        max={highest}
        value={tried}
        on.input={on.slide(value)}
      />
      <output>"{tried} min"</output>
    </li>
  </ul>
}
