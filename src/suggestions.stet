// A change to someone else's part, which waits for them to accept or decline it.
import calls { Seen }
import server/backend { Tx, User }
import ../share/effect { Effect }
import ../share/model { Note, Part }
import ../share/trial { Change }
import ../share/trial_spec
import ./access
import ./account
import ./history
import ./planning
import ./rows { SavedEvent, SavedSuggestion }
import ./state { State }
import ./trials

pub data Suggestion {
  key id: Text,
  part: Part,
  changes: List<Change>,
  note: Text,
  author: Text,
  sent_at: Moment,
  is_mine: Bool,
  is_in_plan: Bool,
}

const max_waiting_each = 10

// Gives the oldest first.
export query waiting(user: User, db: State) -> List<Suggestion> {
  // What a person is shown under an id is what accepting that id would save.
  claim succeeds and every shown in result {
    db.suggestions.row(shown.id) is some(sent)
      and sent.changes == shown.changes
      and sent.part == shown.part
      and shown.is_in_plan == trials.are_in_plan(sent.changes, db)
  }

  claim succeeds and result.size == db.suggestions.size()

  db.suggestions.all().map(row => {
    SavedSuggestion { part, changes, note, author_id, sent_at } = row.value()
    author = account.name_of(db, author_id)
    is_in_plan = trials.are_in_plan(changes, db)
    Suggestion {
      id: row.key(),
      part,
      changes,
      note,
      author,
      sent_at,
      is_mine: author_id == user.id,
      is_in_plan,
    }
  })
}

export mutation suggest(edit db: State, edit tx: Tx, changes: List<Change>, note: Note) {
  // Suggesting alters nothing of the plan, and what waits is just what was sent.
  claim identical(db, State { ..old db, suggestions: db.suggestions })
  claim if succeeds {
    any id: Text {
      (old db).suggestions.row(id) is none
        and db.suggestions.differs_only_at((old db).suggestions, id)
        and db.suggestions.row(id) is some(sent)
        and sent.changes == changes
        and sent.note == note
        and every change in changes { change.part() == sent.part }
    }
  }

  // Anyone may suggest what could be saved, for one part, if it's new and they have room for it.
  spec earlier = (old db).suggestions.entries().map(row => row.1)
  claim succeeds
    == (trials.can_be_saved(changes, old db)
      and (every change in changes { change.part() == changes[0].part() })
      and (every other in earlier { not trial_spec.are_the_same(other.changes, changes) })
      and earlier.count(other => other.author_id == (old tx).user_id) < 10)

  trials.check_changes(db, changes)
  part = changes[0].part()
  if changes.any(change => change.part() != part) {
    fail calls.invalid("Send each person the changes to their own part.")
  }

  others = db.suggestions.all().values()
  if others.any(other => trial.are_alike(other.changes, changes)) {
    fail calls.invalid("That has already been suggested to the {part.owner}.")
  }

  if others.count(other => other.author_id == tx.user_id) >= max_waiting_each {
    fail calls.invalid("You have {max_waiting_each} suggestions waiting. Take one back first.")
  }

  suggestion = SavedSuggestion { part, changes, note, author_id: tx.user_id, sent_at: tx.now }
  db.suggestions.insert(tx.new_id(), suggestion)
}

// A suggestion is never edited, so its id says which changes were seen. `seen` has the figures that
// were on its card.
export mutation accept(edit db: State, edit tx: Tx, id: Text, seen: Seen<Effect>) {
  spec found = (old db).suggestions.row(id)
  claim succeeds
    == (found is some(sent)
      and access.may_edit(old tx, sent.part)
      and trials.are_own(sent.changes, old tx)
      and trials.can_be_saved(sent.changes, old db)
      and seen.value.is_true_of(planning.plan_in(old db), sent.changes))
  claim if succeeds {
    found is some(sent) and trials.has_changes(db, old db, sent.changes) and is_gone(id, db, old db)
  }

  // The saved plan's two figures go from just what the person saw to just what they were told.
  claim if succeeds {
    seen.value.before.are_true_of(planning.plan_in(old db))
      and seen.value.after.are_true_of(planning.plan_in(db))
  }

  suggestion = find_suggestion(db, id)
  access.check_may_edit(tx, suggestion.part)
  trials.save_all(edit db, tx, suggestion.changes, seen)
  db.suggestions.remove(id)
  history.record(edit db, edit tx, "Accepted {describe(db, suggestion)}")
  proof trials.saving_keeps_figures(suggestion.changes, db, old db)
}

// An event only has its text, so `State.rules` knows a decline by its first word.
const declined = "Declined"

pub fn says_declined(event: SavedEvent) -> Bool { event.text.starts_with(declined) }

// Both Decline and Clear call this, since the plan may have changed after the button was drawn.
export mutation decline(edit db: State, edit tx: Tx, id: Text) {
  claim succeeds
    == ((old db).suggestions.row(id) is some(sent) and access.may_edit(old tx, sent.part))
  claim if succeeds { is_gone(id, db, old db) }
  claim identical(db, State { ..old db, suggestions: db.suggestions, history: db.history })

  // Its event goes by the saved plan, whatever the person's screen showed.
  claim every event_id: Text {
    if (old db).history.row(event_id) is none and db.history.row(event_id) is some(event) {
      (old db).suggestions.row(id) is some(sent)
        and event.text.starts_with(
          if trials.are_in_plan(sent.changes, old db) { "Cleared" } else { "Declined" }
        )
    }
  }

  // `State.rules` recognizes each decline, so rewording one can't leave its rule checking nothing.
  claim every event_id: Text {
    if (old db).history.row(event_id) is none and db.history.row(event_id) is some(event) {
      (old db).suggestions.row(id) is some(sent)
        and (says_declined(event) or trials.are_in_plan(sent.changes, old db))
    }
  }

  claim if succeeds { db.history.size() == (old db).history.size() + 1 }

  suggestion = find_suggestion(db, id)
  access.check_may_edit(tx, suggestion.part)
  db.suggestions.remove(id)
  text = if trials.are_in_plan(suggestion.changes, db) {
    "Cleared {describe(db, suggestion, aside: ", which was already in the plan")}"
  } else {
    "{declined} {describe(db, suggestion)}"
  }

  history.record(edit db, edit tx, text)
}

export mutation take_back(edit db: State, edit tx: Tx, id: Text) {
  claim succeeds == ((old db).suggestions.row(id)?.author_id == (old tx).user_id)
  claim if succeeds { is_gone(id, db, old db) }
  claim identical(db, State { ..old db, suggestions: db.suggestions })

  access.check_is_author(tx, find_suggestion(db, id))
  db.suggestions.remove(id)
}

// That suggestion no longer waits, and the others still do.
spec fn is_gone(id: Text, db: State, was: State) -> Bool {
  db.suggestions.row(id) is none and db.suggestions.differs_only_at(was.suggestions, id)
}

fn find_suggestion(db: State, id: Str) -> SavedSuggestion {
  db.suggestions.get(id)
    else fail calls.not_found("That suggestion has already been answered or taken back.")
}

fn describe(db: State, suggestion: SavedSuggestion, aside: Str = "") -> Text {
  author = account.name_of(db, suggestion.author_id)
  "{author}'s suggestion{aside}: {trial.describe_all(suggestion.changes, planning.plan_in(db))}"
}
