// The manager's typical evening: when each party sits down, how large it is, and the washing time.
import calls { Edit, Seen }
import server/backend { Tx }
import ../share/model { Party, PartyDetails, WashingMinutes }
import ./access
import ./history
import ./rows { SavedParty }
import ./state { State }

const max_parties = 80

export mutation add_party(edit db: State, edit tx: Tx, details: PartyDetails) -> Text {
  access.check_may_edit(tx, :dining_room)
  if db.parties.size() >= max_parties {
    fail calls.invalid("An evening has at most {max_parties} parties.")
  }

  id = tx.new_id()
  db.parties.insert(id, SavedParty { details })
  history.record(edit db, edit tx, "Added {describe(details)}")
  id
}

export mutation change_party(
  edit db: State,
  edit tx: Tx,
  id: Text,
  change: Edit<PartyDetails>,
) -> PartyDetails {
  access.check_may_edit(tx, :dining_room)
  saved = find_party(db, id).details
  details = change.over(saved)
  db.parties.put(id, SavedParty { details })
  if details != saved {
    history.record(edit db, edit tx, "Changed {describe(saved)}, to {describe(details)}")
  }

  details
}

export mutation remove_party(edit db: State, edit tx: Tx, seen: Seen<Party>) {
  access.check_may_edit(tx, :dining_room)
  party = find_party(db, seen.value.id)
  seen.check_unchanged(party)
  db.parties.remove(party.id)
  history.record(edit db, edit tx, "Removed {describe(party.details)}")
}

export mutation set_washing(
  edit db: State,
  edit tx: Tx,
  change: Edit<WashingMinutes>,
) -> WashingMinutes {
  access.check_may_edit(tx, :dining_room)
  minutes = change.over(db.washing)
  if minutes != db.washing {
    db.washing = minutes
    history.record(
      edit db,
      edit tx,
      "Set the washing time to {minutes.with_noun("minute", "minutes")}",
    )
  }

  minutes
}

fn find_party(db: State, id: Str) -> Party {
  details = db.parties.get(id)?.details else fail calls.not_found("That table has been removed.")
  Party { id, details }
}

fn describe(party: PartyDetails) -> Text { "{party.name} at {party.seated}, for {party.guests}" }
