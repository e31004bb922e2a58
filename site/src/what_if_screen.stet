// Anyone can try changes here. They apply those to their own part, and suggest the rest.
import calls
import widgets/dialog
import widgets/toasts
import ../../share/effect { Effect }
import ../../share/trial { Change }
import ../../src/account
import ../../src/planning
import ../../src/suggestions
import ../../src/trials
import ./layout { Heading, Shell }
import ./parts { UnplatedWarning }
import ./suggestion_list { SuggestForm, SuggestionList }
import ./trying { SavedPlanWorkbench }

view WhatIfScreen() at "/what-if" in Shell {
  live me = await Server.account.me()
  live plan = await Server.planning.current()
  live waiting = await Server.suggestions.waiting()

  // A suggestion is tried by itself, so that the figures are those on its card.
  action preview(changes: List<Change>) {
    skip if running

    loses_nothing = trying.changes.all(change => @waiting.any(it => it.changes.has(change)))
    if loses_nothing
        or await dialog.confirm(
          "Drop the changes that you're trying?",
          detail: "A suggestion is previewed by itself.",
          accept: "Drop them and preview",
          is_destructive: true,
        ) {
      trying.replace_with(changes)
    }
  }

  <title>"What if"</title>
  <Heading
    title="What if"
    subtitle="Reuse a bowl or stagger a table, and watch the commission. Trying changes nothing."
  />
  if not @waiting.is_empty() {
    <SuggestionList waiting={@waiting} plan={@plan} my_part={@me.part} on.try={preview(value)}/>
  }
  if @plan.can_be_charted() {
    <SavedPlanWorkbench saved={@plan}>
      view actions(part, changes, shown) {
        if @me.part == part {
          <ApplyButton changes={changes} shown={shown}/>
        } else {
          <SuggestForm part={part} changes={changes}/>
        }
      }
    </SavedPlanWorkbench>
  } else {
    <UnplatedWarning plan={@plan}/>
    <p class="empty">
      "There's nothing to try until the plan has a table, and a course with a piece."
    </p>
  }
}

view ApplyButton(changes: List<Change>, shown: Effect) {
  <button
    class="primary"
    on.click={
      // allow(unchecked-edit): the figures that count are those on the screen at the press.
      await Server.trials.apply(changes, calls.Seen.of(shown))
      trying.forget_applied(changes)
      toasts.show("That's now part of the plan.", kind: :success)
    }
  >
    "Apply to the plan"
  </button>
}
