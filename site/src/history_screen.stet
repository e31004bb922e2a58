// Who changed what, newest first.
import avatar { Avatar }
import widgets/relative_time { RelativeTime }
import ../../src/history { Event }
import ./comparison { Shift }
import ./layout { Heading, Shell }

view HistoryScreen(before: Text? = none) at "/history" in Shell {
  live page = await Server.history.page(before)

  <title>"History"</title>
  <Heading title="History" subtitle="Every change to the plan, and what it did to the commission."/>
  if @page.events.is_empty() { <p class="empty">"Nobody has changed anything yet."</p> }
  <EventList events={@page.events}/>
  <nav class="row" aria-label="Pages">
    if before is not none { <a href="/history">"Newest"</a> }
    if @page.next is some(next) { <a class="end" href="/history?before={next}">"Older"</a> }
  </nav>
}

pub view EventList(events: [Event]) {
  <ul class="list events">
    for entry in events {
      <li>
        <Avatar name={entry.author}/>
        <div>
          <span class="deed">{entry.text}</span>
          <small>"{entry.author}, " <RelativeTime at={entry.at} is_past={true}/></small>
        </div>
        if entry.commission_before != entry.commission_after {
          <span class="effect">
            "Commission " <Shift before={entry.commission_before} after={entry.commission_after}/>
          </span>
        }
      </li>
    }
  </ul>
}
