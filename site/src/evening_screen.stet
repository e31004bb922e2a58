// The first screen. Until there's something to chart, it says who has to do what.
import icons { Icon }
import ../../share/model { Part, Plan }
import ../../src/account { Me }
import ../../src/history
import ../../src/planning
import ../../src/suggestions
import ./evening { Evening }
import ./event_list { EventList }
import ./layout { Heading, Shell }
import ./parts { UnplatedWarning }
import ./suggestion_list { count_to_answer }

view EveningScreen() at "/" in Shell {
  live me = await Server.account.me()
  live plan = await Server.planning.current()
  live waiting = await Server.suggestions.waiting()
  live recent = await Server.history.page(none)
  live for_me = count_to_answer(@waiting, @me.part)

  <title>"The evening"</title>
  <Heading title="The evening" subtitle="A piece is busy from plating until it's washed.">
    if @for_me > 0 {
      <a class="button primary" href="/what-if">
        "Answer {@for_me.with_noun("suggestion", "suggestions")}"
      </a>
    } else if @plan.can_be_charted() {
      <a class="button" href="/what-if"><Icon name={icons.shuffle}/>"Try a change"</a>
    }
  </Heading>
  if not @plan.can_be_charted() {
    <FirstSteps plan={@plan} me={@me}/>
  } else {
    <UnplatedWarning plan={@plan}/>
    <Evening plan={@plan} is_saved={true}/>
  }
  if not @recent.events.is_empty() {
    <section class="screen-only">
      <header><h2>"Lately"</h2><a href="/history">"All the history"</a></header>
      <EventList events={@recent.events[..min(5, @recent.events.size)]}/>
    </section>
  }
}

table first_step(part: Part) -> Str {
  :studio      => "Record each bowl and plate, with how many exist and how many more can be made."
  :menu        => "Write the menu, and choose a piece for each course."
  :dining_room => "Enter a typical evening's tables, and how long washing takes."
}

view FirstSteps(plan: Plan, me: Me) {
  <p>"The charts appear once each of these three has made a start."</p>
  <ol class="first-steps">
    <Step part={:studio} me={me} href="/pieces" is_done={not plan.pieces.is_empty()}/>
    <Step part={:menu} me={me} href="/menu" is_done={plan.serves_on_a_piece()}/>
    <Step part={:dining_room} me={me} href="/tables" is_done={not plan.parties.is_empty()}/>
  </ol>
  <div class="row">
    if me.role is :admin {
      <a class="button primary" href="/people">"Invite the three of them"</a>
    }
    <a class="button" href="/example">"See an example evening"</a>
  </div>
}

view Step(part: Part, me: Me, is_done: Bool, ...a) {
  <li class="card stack">
    <h2>"The {part.owner}"</h2>
    <p class="muted">{first_step(part)}</p>
    if is_done {
      <span class="badge success"><Icon name={icons.check}/>"Started"</span>
    } else if me.part == part {
      <a class="button primary" ...>"Start your part"</a>
    } else {
      <span class="badge">"Waiting"</span>
    }
  </li>
}
