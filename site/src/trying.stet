// The changes that are being tried on the saved plan, and how long each lives.
//
// A change lasts from screen to screen until it's undone, Start over or Preview replaces the list,
// or the page is reloaded. It also drops out for good once the saved plan overtakes it, which takes
// three steps:
// - `Workbench` leaves it out of what's drawn. That has to be done there, against the very plan
//   that's being drawn, since `PlanWatcher` asks by itself and only acts once it has an answer.
// - `PlanWatcher` forgets it, or else it would come back if the plan did.
// - Apply calls `forget_applied`. If someone undid the changes before this tab had read the plan
//   again, `PlanWatcher` would never see that they had been overtaken.
//
// The example has a list of its own, and needs none of this, since its plan never changes.
import ../../share/effect { Effect }
import ../../share/model { Part, Plan }
import ../../share/trial { Change }
import ../../src/planning
import ./workbench { Workbench }

pub var changes: List<Change> = []

// Only this file can lend the list to be edited.
pub view SavedPlanWorkbench(saved: Plan, actions: view(Part, List<Change>, Effect)) {
  <Workbench saved={saved} changes={edit @changes} actions={actions}/>
}

pub fn replace_with(previewed: List<Change>) { @changes = previewed }

pub fn forget_applied(applied: [Change]) { @changes.retain(change => not applied.has(change)) }

// This goes on every screen, and only asks the server while something is being tried.
pub view ForgetOvertaken() {
  if not @changes.is_empty() { <PlanWatcher/> }
}

view PlanWatcher() {
  live saved = Server.planning.current()

  // The screens that are outside Shell don't follow changes themselves.
  task live { await Server.follow_changes() }

  task forget_overtaken {
    restart on @saved, @changes

    if @saved is some(plan) { @changes = @changes.filter(change => change.fits(plan)) }
  }
}
