// The few changes that would help most, given what's being tried already.
import icons { Icon }
import ../../share/ideas
import ../../share/model { Plan }
import ../../share/trial { Change }

pub view IdeaList(tried: Plan, on.try: Change) {
  live shown = ideas.offered(tried)

  <section class="card">
    <h2>"Worth trying"</h2>
    if @shown.is_empty() {
      <p class="muted">
        "No other bowl for a course, and no quarter or half hour for a table, would help by itself."
        " Only pieces of the same kind, hollow or flat, were tried."
      </p>
    }
    <ul class="levers ideas" tabindex="-1">
      for idea in @shown key idea.change.subject() {
        description = idea.change.describe(tried)
        <li>
          <Icon name={if idea.change.part() == :menu { icons.repeat } else { icons.clock }}/>
          <span class="lever-name">
            {description}
            <small class.trade-off={idea.fewer < 0}>{idea.describe_effect()}</small>
          </span>
          <button class="small" aria-label="Try: {description}" on.click={on.try(idea.change)}>
            "Try"
          </button>
        </li>
      }
    </ul>
  </section>
}
