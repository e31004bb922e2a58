// Anyone can try changes here. Only the person whose part it is can save one.
import widgets/toasts
import ../../share/trial { Change }
import ../../src/account
import ../../src/planning
import ../../src/trials
import ./layout { Heading, Shell }
import ./workbench { Workbench }

// This lasts while they look at other screens.
var trying: List<Change> = []

view WhatIfScreen() at "/what-if" in Shell {
  live me = await Server.account.me()
  live plan = await Server.planning.current()

  <title>"What if"</title>
  <Heading
    title="What if"
    subtitle="Reuse a bowl or stagger a table, and watch the commission. Trying changes nothing."
  />
  if @plan.can_be_charted() {
    <Workbench saved={@plan} changes={edit @trying}>
      view actions(part, changes) {
        if @me.part == part { <ApplyButton changes={changes}/> }
      }
    </Workbench>
  } else {
    <p class="empty">
      "There's nothing to try until the plan has a table, and a course with a piece."
    </p>
  }
}

view ApplyButton(changes: List<Change>) {
  <button
    class="primary"
    on.click={
      await Server.trials.apply(changes)
      @trying.retain(change => not changes.has(change))
      toasts.show("That's now part of the plan.", kind: :success)
    }
  >
    "Apply to the plan"
  </button>
}
