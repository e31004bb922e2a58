// The manager's typical evening: when each party sits down, how large it is and how late it may be,
// and the washing time.
import calls { Edit, Seen }
import server/backend { Tx }
import ../share/model { Allowance, Party, PartyDetails, WashingMinutes }
import ./access
import ./history
import ./rows { SavedParty }
import ./state { State }

const max_parties = 80

export mutation add_party(edit db: State, edit tx: Tx, details: PartyDetails) -> Text {
  claim succeeds == (access.may_edit(old tx, :dining_room) and (old db).parties.size() < 80)
  claim if succeeds {
    (old db).parties.row(result) is none and sets_party(db, old db, result, SavedParty { details })
  }

  access.check_may_edit(tx, :dining_room)
  if db.parties.size() >= max_parties {
    fail calls.invalid("An evening has at most {max_parties} parties.")
  }

  id = tx.new_id()
  db.parties.insert(id, SavedParty { details })
  history.record(edit db, edit tx, "Added {describe(details)}")
  id
}

export mutation change_party(
  edit db: State,
  edit tx: Tx,
  id: Text,
  change: Edit<PartyDetails>,
) -> PartyDetails {
  spec found = (old db).parties.row(id)
  claim succeeds
    == (access.may_edit(old tx, :dining_room)
      and found is some(party)
      and change.over(party.details) succeeds)
  claim if succeeds {
    found is some(party)
      and result == change.over(party.details)
      and sets_party(db, old db, id, SavedParty { details: result })
  }

  access.check_may_edit(tx, :dining_room)
  saved = find_party(db, id).details
  details = change.over(saved)
  db.parties.put(id, SavedParty { details })
  if details != saved {
    history.record(edit db, edit tx, "Changed {describe(saved)}, to {describe(details)}")
  }

  details
}

export mutation remove_party(edit db: State, edit tx: Tx, seen: Seen<Party>) {
  spec is_as_seen = (old db).parties.row(seen.value.id)?.details == seen.value.details
  claim succeeds == (access.may_edit(old tx, :dining_room) and is_as_seen)
  claim if succeeds { sets_party(db, old db, seen.value.id, none) }

  access.check_may_edit(tx, :dining_room)
  party = find_party(db, seen.value.id)
  seen.check_unchanged(party)
  db.parties.remove(party.id)
  history.record(edit db, edit tx, "Removed {describe(party.details)}")
}

export mutation set_washing(
  edit db: State,
  edit tx: Tx,
  change: Edit<WashingMinutes>,
) -> WashingMinutes {
  claim succeeds == (access.may_edit(old tx, :dining_room) and change.over(old db.washing) succeeds)
  claim if succeeds {
    result == change.over(old db.washing)
      and identical(db, State { ..old db, washing: result, history: db.history })
  }

  access.check_may_edit(tx, :dining_room)
  minutes = change.over(db.washing)
  if minutes != db.washing {
    db.washing = minutes
    history.record(
      edit db,
      edit tx,
      "Set the washing time to {minutes.with_noun("minute", "minutes")}",
    )
  }

  minutes
}

export mutation set_allowance(edit db: State, edit tx: Tx, change: Edit<Allowance>) -> Allowance {
  claim succeeds
    == (access.may_edit(old tx, :dining_room) and change.over(old db.allowance) succeeds)
  claim if succeeds {
    result == change.over(old db.allowance)
      and identical(db, State { ..old db, allowance: result, history: db.history })
  }

  access.check_may_edit(tx, :dining_room)
  minutes = change.over(db.allowance)
  if minutes != db.allowance {
    db.allowance = minutes
    history.record(
      edit db,
      edit tx,
      "Set the usual allowance for lateness to {minutes.with_noun("minute", "minutes")}",
    )
  }

  minutes
}

// That party is now `row`, and nothing else has changed but the history.
spec fn sets_party(db: State, was: State, id: Text, row: SavedParty?) -> Bool {
  db.parties.row(id) == row
    and db.parties.differs_only_at(was.parties, id)
    and identical(db, State { ..was, parties: db.parties, history: db.history })
}

fn find_party(db: State, id: Str) -> Party {
  details = db.parties.get(id)?.details else fail calls.not_found("That table has been removed.")
  Party { id, details }
}

fn describe(party: PartyDetails) -> Text {
  booking = "{party.name} at {party.seated}, for {party.guests}"
  own = party.allowance else return booking
  "{booking}, with its own allowance of {own.with_noun("minute", "minutes")}"
}
