// Who changed what, newest first.
import ../../src/history
import ./event_list { EventList }
import ./layout { Heading, Shell }

view HistoryScreen(before: Text? = none) at "/history" in Shell {
  live page = await Server.history.page(before)

  <title>"History"</title>
  <Heading title="History" subtitle="Every change to the plan, and what it did to the commission."/>
  if @page.events.is_empty() { <p class="empty">"Nobody has changed anything yet."</p> }
  <EventList events={@page.events}/>
  <nav class="row" aria-label="Pages">
    if before is not none { <a href="/history">"Newest"</a> }
    if @page.next is some(next) { <a class="end" href="/history?before={next}">"Older"</a> }
  </nav>
}
