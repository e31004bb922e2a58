// Who changed what, and what it did to the commission.
import server/backend { Tx, User }
import ../share/commission
import ../share/commission_spec
import ../share/model { Plan }
import ./account
import ./planning
import ./rows { SavedEvent }
import ./state { State }

pub data Event {
  key id: Text,
  author: Text,
  at: Moment,
  text: Text,
  commission_before: Int,
  commission_after: Int,
}

// `next` is what to pass as `before` for the older events, if there are any.
pub data EventPage { events: List<Event>, next: Text? }

const page_size = 30

// Gives the newest first.
export query page(_user: User, db: State, before: Text?) -> EventPage {
  found = db.history.all().reversed().page(before else "", page_size, (id, saved) => Event {
    id,
    author: account.name_of(db, saved.author_id),
    at: saved.at,
    text: saved.text,
    commission_before: saved.commission_before,
    commission_after: saved.commission_after,
  })

  EventPage { events: found.items, next: found.next }
}

// Each event that has been added since `was` has the commission of the plan that's now saved.
pub spec fn is_up_to_date(db: State, was: State) -> Bool {
  every id: Text {
    if was.history.row(id) is none and db.history.row(id) is some(event) {
      any plan: Plan {
        planning.is_saved_plan(plan, db)
          and event.commission_after == commission_spec.total_to_make(plan)
      }
    }
  }
}

// Every mutation that changes the plan ends with this, so the last event has the commission as it
// was before.
pub fn record(edit db: State, edit tx: Tx, text: Str) {
  event = SavedEvent {
    author_id: tx.user_id,
    at: tx.now,
    text,
    commission_before: db.history.all().reversed().limit(1).values().first()?.commission_after
      else 0,
    commission_after: commission.totals_of(planning.plan_in(db)).commission,
  }

  db.history.insert(tx.new_id(), event)
}
