// Where changes are tried on a plan, with their effect on the commission beside them.
import icons
import ../../share/commission { Totals }
import ../../share/effect { Effect }
import ../../share/model { Part, Plan }
import ../../share/trial { Change }
import ./comparison { PieceComparisons }
import ./figures { EffectFigures, Figure }
import ./idea_list { IdeaList }
import ./parts { IconButton, UnplatedWarning }
import ./trial_controls { AllowanceControl, ReuseControls, StaggerControls, WashingControl }

// `actions` draws what can be done with the changes to one part, and is given the figures that are
// shown for those.
pub view Workbench(
  saved: Plan,
  edit changes: List<Change>,
  actions: view(Part, List<Change>, Effect) = view(_part, _changes, _shown) {},
) {
  // A change that `saved` has overtaken is never drawn. trying.stet says when it's forgotten.
  live fitting = @changes.filter(change => change.fits(saved))
  live tried = trial.applied(saved, @fitting)
  live before = commission.totals_of(saved)
  live after = commission.totals_of(@tried)

  fn try_change(change: Change) { @changes = trial.with_change(@fitting, change, saved) }

  <Scoreboard before={@before} after={@after}>
    <div class="row">
      if not @fitting.is_empty() {
        <a class="button primary narrow-only" href="#outcome">"Review"</a>
      }
      <button aria-label="Start over" disabled={@fitting.is_empty()} on.click={@changes = []}>
        <icons.Icon name={icons.rotate_ccw}/><span class="wide-only">"Start over"</span>
      </button>
    </div>
  </Scoreboard>
  <UnplatedWarning plan={@tried}/>
  <div class="workbench" data-never-store="">
    <div class="stack">
      <IdeaList tried={@tried} on.try={try_change(value)}/>
      <ReuseControls saved={saved} tried={@tried} on.try={try_change(value)}/>
      <StaggerControls saved={saved} tried={@tried} on.try={try_change(value)}/>
      <WashingControl saved={saved} tried={@tried} on.try={try_change(value)}/>
      <AllowanceControl saved={saved} tried={@tried} on.try={try_change(value)}/>
    </div>
    <div class="stack outcome" id="outcome">
      for part in Part.all {
        of_part = @fitting.filter(change => change.part() == part)
        if of_part.is_empty() { continue }
        is_everything = of_part.size == @fitting.size
        shown = Effect.between(
          @before,
          if is_everything { @after } else { commission.totals_of(trial.applied(saved, of_part)) },
        )
        <section class="card trying">
          <h2>"For the {part.owner}"</h2>
          <ChangeList saved={saved} changes={of_part} on.undo={@changes.retain(it => it != value)}/>
          if not is_everything { <PartAlone part={part} shown={shown}/> }
          actions(part, of_part, shown)
        </section>
      }
      <PieceComparisons saved={saved} tried={@tried}/>
    </div>
  </div>
}

view Scoreboard(before: Totals, after: Totals, children: view()) {
  <div class="scoreboard">
    <EffectFigures shown={Effect.between(before, after)} aria-live="polite">
      <Figure label="Agreed, and fixed" value={after.agreed} class="wide-only"/>
    </EffectFigures>
    children()
  </div>
}

// Apply and Suggest take one part's changes, while the figures at the top are for both parts.
view PartAlone(part: Part, shown: Effect) {
  <div class="alone">
    <p><strong>"The {part.owner}'s changes alone"</strong></p>
    <EffectFigures shown={shown}/>
    <small>"The figures at the top are for both parts together."</small>
  </div>
}

view ChangeList(saved: Plan, changes: [Change], on.undo: Change) {
  <ul class="levers" tabindex="-1">
    for change in changes key change.subject() {
      <li>
        <span class="lever-name">{change.describe(saved)}</span>
        <IconButton
          icon={icons.x}
          tip="Undo"
          aria-label="Undo: {change.describe(saved)}"
          on.click={on.undo(change)}
        />
      </li>
    }
  </ul>
}
