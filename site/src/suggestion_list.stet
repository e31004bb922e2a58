// Suggestions that are waiting for an answer, with what each would do to the plan as it is now.
import avatar { Avatar }
import calls
import widgets/relative_time { RelativeTime }
import widgets/toasts
import ../../share/effect { Effect }
import ../../share/model { Part, Plan }
import ../../share/trial { Change }
import ../../src/suggestions { Suggestion }
import ./figures { EffectFigures }

// One that's already in the plan needs no answer.
pub fn count_to_answer(waiting: [Suggestion], my_part: Part?) -> Int {
  waiting.count(suggestion => suggestion.part == my_part and not suggestion.is_in_plan)
}

pub view SuggestionList(waiting: [Suggestion], plan: Plan, my_part: Part?, on.try: List<Change>) {
  <ul class="suggestions" aria-label="Suggestions" tabindex="-1">
    for suggestion in waiting {
      <SuggestionCard
        suggestion={suggestion}
        plan={plan}
        is_for_me={my_part == suggestion.part}
        on.try={on.try(suggestion.changes)}
      />
    }
  </ul>
}

// How a suggestion stands against the saved plan. Only one that still fits can be previewed or
// accepted, and `dismissal` is the button that its part's owner has for getting rid of it.
table CardState | dismissal: Str {
  still_fits    | "Decline"
  overtaken     | "Decline"
  in_plan       | "Clear"
}

fn state_of(suggestion: Suggestion, plan: Plan) -> CardState {
  if suggestion.is_in_plan { return :in_plan }
  if suggestion.changes.all(change => change.fits(plan)) { :still_fits } else { :overtaken }
}

view SuggestionCard(suggestion: Suggestion, plan: Plan, is_for_me: Bool, on.try) {
  live state = state_of(suggestion, plan)
  live wording = trial.describe_all(suggestion.changes, plan)
  live shown = Effect.of(plan, suggestion.changes)

  <li class="card suggestion" class.for-me={is_for_me}>
    <Avatar name={suggestion.author}/>
    <div class="wording">
      <strong>{@wording}</strong>
      if not suggestion.note.is_blank() { <q>{suggestion.note}</q> }
      <small>
        "From {suggestion.author} to the {suggestion.part.owner}, "
        <RelativeTime at={suggestion.sent_at} is_past={true}/>
      </small>
    </div>
    match @state {
      :still_fits => <EffectFigures shown={@shown} is_brief={true}/>
      :overtaken => <span class="badge warning">"The plan has changed since"</span>
      :in_plan => <span class="badge success">"Already in the plan"</span>
    }
    <div class="row">
      if @state is :still_fits {
        <button class="ghost" aria-label="Preview: {@wording}" on.click={on.try()}>
          "Preview"
        </button>
      }
      if is_for_me {
        <button
          aria-label="{@state.dismissal}: {@wording}"
          on.click={await Server.suggestions.decline(suggestion.id)}
        >
          {@state.dismissal}
        </button>
        if @state is :still_fits {
          <AcceptButton id={suggestion.id} shown={@shown} aria-label="Accept: {@wording}"/>
        }
      } else if suggestion.is_mine {
        <button
          aria-label="Take back: {@wording}"
          on.click={await Server.suggestions.take_back(suggestion.id)}
        >
          "Take back"
        </button>
      }
    </div>
  </li>
}

view AcceptButton(id: Text, shown: Effect, ...button) {
  <button
    class="primary"
    on.click={
      // allow(unchecked-edit): the figures that count are those on the card at the press.
      await Server.suggestions.accept(id, calls.Seen.of(shown))
      toasts.show("That's now part of the plan.", kind: :success)
    }
    ...
  >
    "Accept"
  </button>
}

pub view SuggestForm(part: Part, changes: List<Change>) {
  <form
    class="inline-form suggest"
    key={part}
    on.submit={
      await Server.suggestions.suggest(changes, form)
      form.reset()
      toasts.show("Your suggestion is waiting for the {part.owner}.", kind: :success)
    }
  >
    <div><input name="note" aria-label="Note for the {part.owner}" placeholder="Add a note"/></div>
    <button class="primary" aria-label="Suggest to the {part.owner}">"Suggest"</button>
  </form>
}
