// Events from the history, each with what it did to the commission.
import avatar { Avatar }
import widgets/relative_time { RelativeTime }
import ../../src/history { Event }
import ./figures { Shift }

pub view EventList(events: [Event]) {
  <ul class="list events">
    for entry in events {
      <li>
        <Avatar name={entry.author}/>
        <div>
          <span class="deed">{entry.text}</span>
          <small>"{entry.author}, " <RelativeTime at={entry.at} is_past={true}/></small>
        </div>
        if entry.commission_before != entry.commission_after {
          <span class="effect">
            "Commission "
            <Shift before={entry.commission_before} after={entry.commission_after}/>
          </span>
        }
      </li>
    }
  </ul>
}
