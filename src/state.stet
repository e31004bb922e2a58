// What the server saves, and the rules that it follows. Rows are held in memory, and each change is
// synced to a log on disk before the reply is sent.
import server/members
import server/saved_state
import server/store
import ../share/model { Allowance, WashingMinutes }
import ../share/roles { Role }
import ./access
import ./history { is_up_to_date }
import ./rows {
  CourseIndexes, SavedAgreement, SavedCourse, SavedEvent, SavedParty, SavedPiece, SavedSuggestion,
}
import ./trials

// A form shows the message that follows each `where`.
pub type UserName = Text
  where not it.is_blank() and it.char_count() <= 100, "Enter a name of up to 100 characters."

// Everyone who has been invited may see all of these rows.
pub type State {
  pub names: store.Table<Text, UserName> = store.Table(),  // by user id
  pub pieces: store.Table<Text, SavedPiece> = store.Table(),
  pub agreements: store.Table<Text, SavedAgreement> = store.Table(),
  pub courses: store.Table<Text, SavedCourse, store.InMemory, CourseIndexes> = store.Table(),
  pub parties: store.Table<Text, SavedParty> = store.Table(),
  pub washing: WashingMinutes = model.usual_washing,
  pub allowance: Allowance = 0,  // the usual one
  pub suggestions: store.Table<Text, SavedSuggestion> = store.Table(),
  pub history: store.Table<Text, SavedEvent> = store.Table(),
}

pub State is store.Tables

pub const database = saved_state.Database<State>.new()

// Users sign in with an email address that they've shown is theirs. Their session is in a cookie.
pub const store_options: saved_state.Options = saved_state.Options {
  members: members.Options {
    token_transport: :cookie,
    names: :confirmed_emails,
    // So that an admin who leaves can be removed by another.
    top_role: Role.admin.rank(),
  },
}

pub State is saved_state.Stored {
  keeps_members = true
  keeps_jobs = true
  staff_role = Role.admin.rank()  // The lowest rank for an export that takes `Staff`.

  // These run after every change. All but the first are also proved for every mutation.
  fn rules(before: State, after: State, edit tx: saved_state.Tx) {
    State {
      names,
      pieces,
      agreements,
      courses,
      parties,
      washing,
      allowance,
      suggestions,
      history,
    } = after

    only_own_name = names.all_changes(before.names, (member_id, _, _) => member_id == tx.user_id)
    tx.guard_rule(
      "only an admin can set someone else's name",
      only_own_name or tx.role == Role.admin.rank(),
    )

    is_ceramicist = tx.role == Role.ceramicist.rank()
    studio_is_theirs = pieces.all_changes(before.pieces, (_, _, _) => is_ceramicist)
      and agreements.all_changes(before.agreements, (_, _, _) => is_ceramicist)
    kept_studio =
      tx.keeps_rule("only the ceramicist changes pieces and agreements", studio_is_theirs)
    proved require kept_studio

    terms_stand = agreements.all_changes(before.agreements, (_, previous, current) => {
      match previous {
        some(agreed) => current?.terms == agreed.terms
        none => current?.terms.agreed_by == tx.user_id
      }
    })

    kept_terms =
      tx.keeps_rule("an agreement is its maker's, and its terms never change", terms_stand)
    proved require kept_terms

    only_moves_on = agreements.all_changes(before.agreements, (_, previous, current) => {
      now = current else return true
      was = previous else return now.delivered == 0 and not now.is_withdrawn
      now.delivered >= was.delivered and (was.outstanding() > 0 or now == was)
    })

    kept_progress = tx.keeps_rule(
      "an agreement starts whole, no delivery is undone, and one that has ended never changes",
      only_moves_on,
    )
    proved require kept_progress

    // This adds up a piece's deliveries, so that two in one change can't share one rise in its
    // count. Extras can't use up the room that its other agreements still need.
    reaches_shelf = agreements.all_changes(before.agreements, (_, previous, current) => {
      (some(was), some(now)) = (previous, current) else return true
      if now.delivered == was.delivered and now.extra == was.extra { return true }
      piece_id = now.terms.piece_id
      arrived = agreements.total_change(before.agreements, it => it.arrived_of(piece_id))
      fulfilled = agreements.total_change(before.agreements, it => it.delivered_of(piece_id))
      (some(earlier), some(later)) =
        (before.pieces.get(piece_id), pieces.get(piece_id)) else return false
      later.details.existing - earlier.details.existing == arrived
        and later.details.can_make
          == max(earlier.details.can_make - arrived, earlier.agreed - fulfilled)
    })

    kept_shelf = tx.keeps_rule(
      "all that arrive exist, and come off what can be made, down to what's still agreed",
      reaches_shelf,
    )
    proved require kept_shelf

    is_chef = tx.role == Role.chef.rank()
    menu_is_theirs = courses.all_changes(before.courses, (_, _, _) => is_chef)
    kept_menu = tx.keeps_rule("only the chef changes the menu", menu_is_theirs)
    proved require kept_menu

    is_manager = tx.role == Role.manager.rank()
    room_is_theirs = parties.all_changes(before.parties, (_, _, _) => is_manager)
      and (washing == before.washing or is_manager)
      and (allowance == before.allowance or is_manager)
    kept_room = tx.keeps_rule("only the manager changes the dining room", room_is_theirs)
    proved require kept_room

    suggestions_stand = suggestions.all_changes(before.suggestions, (_, previous, current) => {
      sent = previous else return current?.author_id == tx.user_id
      current is none
        and (sent.author_id == tx.user_id or tx.role == access.owner_of(sent.part).rank())
    })

    kept_suggestions = tx.keeps_rule(
      "a suggestion is its author's, until they take it back or it's answered",
      suggestions_stand,
    )
    proved require kept_suggestions

    only_grows = history.all_changes(before.history, (_, previous, current) => {
      previous is none and current?.author_id == tx.user_id and current?.at == tx.now
    })

    kept_history = tx.keeps_rule("the history only grows, in each person's own name", only_grows)
    proved require kept_history

    declines_nothing = history.all_changes(before.history, (_, _, current) => {
      not (current is some(event) and event.text.starts_with("Declined"))
    })

    none_was_in_plan = suggestions.all_changes(before.suggestions, (_, previous, _) => {
      not (previous is some(sent) and trials.are_in_plan(sent.changes, before))
    })

    kept_declines = tx.keeps_rule(
      "the history never says that a suggestion was declined when it was in the plan",
      declines_nothing or none_was_in_plan,
    )
    proved require kept_declines

    plan_is_unchanged = pieces.all_changes(before.pieces, (_, _, _) => false)
      and agreements.all_changes(before.agreements, (_, _, _) => false)
      and courses.all_changes(before.courses, (_, _, _) => false)
      and parties.all_changes(before.parties, (_, _, _) => false)
      and washing == before.washing
      and allowance == before.allowance
    kept_record = tx.keeps_rule(
      "every change to the plan is in the history",
      plan_is_unchanged or history.size() > before.history.size(),
    )
    proved require kept_record

    // This isn't checked at each save, since that would mean working out the commission twice.
    if not tx.skips_proof {
      proved require is_up_to_date(after, before)
    }
  }

  // These are proved too, and a new release tests them on the rows that it starts with.
  fn invariants(before: State, after: State, edit checks: saved_state.Checks) {
    State { pieces, agreements, courses, .. } = after

    piece_exists = courses.all_new_values(
      before.courses,
      course => course.details.piece_id,
      chosen => if chosen is some(id) { pieces.has(id) } else { true },
    )
    kept_piece_exists = checks.keeps_rule("a course is served on a piece that exists", piece_exists)
    proved require kept_piece_exists

    not_in_use = pieces.all_changes(before.pieces, (id, _, _) => {
      pieces.has(id) or courses.count_by(it => it.piece, id) == 0
    })

    kept_not_in_use = checks.keeps_rule("a piece that's on the menu isn't removed", not_in_use)
    proved require kept_not_in_use

    agreed_adds_up = agreements.totals_match(
      before.agreements,
      key: agreement => agreement.terms.piece_id,
      amount: agreement => agreement.outstanding(),
      totals: pieces,
      totals_before: before.pieces,
      total: piece => piece.agreed,
    )
    kept_agreed =
      checks.keeps_rule("a piece's agreed number is the sum of its agreements", agreed_adds_up)
    proved require kept_agreed
  }
}
