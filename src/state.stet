// What the server saves, and the rules that it follows. Rows are held in memory, and each change is
// synced to a log on disk before the reply is sent.
import server/members
import server/saved_state { Tx }
import server/store
import ../share/model { Allowance, WashingMinutes }
import ../share/roles { Role }
import ./access
import ./history { is_up_to_date }
import ./rows {
  CourseIndexes, SavedAgreement, SavedCourse, SavedEvent, SavedParty, SavedPiece, SavedSuggestion,
}
import ./suggestions { says_declined }
import ./trials

// A form shows the message that follows each `where`.
pub type UserName = Text
  where not it.is_blank() and it.char_count() <= 100, "Enter a name of up to 100 characters."

// Everyone who has been invited may see all of these rows.
pub type State {
  pub names: store.Table<Text, UserName> = store.Table(),  // by user id
  pub pieces: store.Table<Text, SavedPiece> = store.Table(),
  pub agreements: store.Table<Text, SavedAgreement> = store.Table(),
  pub courses: store.Table<Text, SavedCourse, store.InMemory, CourseIndexes> = store.Table(),
  pub parties: store.Table<Text, SavedParty> = store.Table(),
  pub washing: WashingMinutes = model.usual_washing,
  pub allowance: Allowance = 0,  // the usual one
  pub suggestions: store.Table<Text, SavedSuggestion> = store.Table(),
  pub history: store.Table<Text, SavedEvent> = store.Table(),
}

pub State is store.Tables

pub const database = saved_state.Database<State>.new()

// Users sign in with an email address that they've shown is theirs. Their session is in a cookie.
pub const store_options: saved_state.Options = saved_state.Options {
  members: members.Options {
    token_transport: :cookie,
    names: :confirmed_emails,
    // So that an admin who leaves can be removed by another.
    top_role: Role.admin.rank(),
  },
}

pub State is saved_state.Stored {
  keeps_members = true
  keeps_jobs = true
  staff_role = Role.admin.rank()  // The lowest rank for an export that takes `Staff`.

  // These run after every change. All but the first are also proved for every mutation.
  fn rules(before: State, after: State, edit tx: Tx) {
    // A new field won't compile until it's listed here, as a reminder to give it its rules.
    State {
      names: _,
      pieces: _,
      agreements: _,
      courses: _,
      parties: _,
      washing: _,
      allowance: _,
      suggestions: _,
      history: _,
    } = after

    only_admin_sets_others_names(before, after, edit tx)
    only_chef_changes_menu(before, after, edit tx)
    only_manager_changes_dining_room(before, after, edit tx)
    only_ceramicist_changes_studio(before, after, edit tx)

    agreed_terms_never_change(before, after, edit tx)
    agreements_only_move_on(before, after, edit tx)
    deliveries_reach_shelf(before, after, edit tx)

    suggestions_are_their_authors(before, after, edit tx)
    nothing_in_plan_is_declined(before, after, edit tx)

    history_only_grows(before, after, edit tx)
    every_change_is_recorded(before, after, edit tx)

    // This isn't checked at each save, since that would mean working out the commission twice.
    if not tx.skips_proof {
      proved require is_up_to_date(after, before)
    }
  }

  // These are proved too, and a new release tests them on the rows that it starts with.
  fn invariants(before: State, after: State, edit checks: saved_state.Checks) {
    State { pieces, agreements, courses, .. } = after

    piece_exists = courses.all_new_values(
      before.courses,
      course => course.details.piece_id,
      chosen => if chosen is some(id) { pieces.has(id) } else { true },
    )
    kept_piece_exists = checks.keeps_rule("a course is served on a piece that exists", piece_exists)
    proved require kept_piece_exists

    not_in_use = pieces.all_changes(before.pieces, (id, _, _) => {
      pieces.has(id) or courses.count_by(it => it.piece, id) == 0
    })

    kept_not_in_use = checks.keeps_rule("a piece that's on the menu isn't removed", not_in_use)
    proved require kept_not_in_use

    agreed_adds_up = agreements.totals_match(
      before.agreements,
      key: agreement => agreement.terms.piece_id,
      amount: agreement => agreement.outstanding(),
      totals: pieces,
      totals_before: before.pieces,
      total: piece => piece.agreed,
    )
    kept_agreed =
      checks.keeps_rule("a piece's agreed number is the sum of its agreements", agreed_adds_up)
    proved require kept_agreed
  }
}

// ## Who edits what

fn only_admin_sets_others_names(before: State, after: State, edit tx: Tx) {
  only_own = after.names.all_changes(before.names, (member_id, _, _) => member_id == tx.user_id)
  tx.guard_rule(
    "only an admin can set someone else's name",
    only_own or tx.role == Role.admin.rank(),
  )
}

fn only_chef_changes_menu(before: State, after: State, edit tx: Tx) {
  is_chef = tx.role == Role.chef.rank()
  holds = after.courses.all_changes(before.courses, (_, _, _) => is_chef)
  kept = tx.keeps_rule("only the chef changes the menu", holds)
  proved require kept
}

fn only_manager_changes_dining_room(before: State, after: State, edit tx: Tx) {
  is_manager = tx.role == Role.manager.rank()
  holds = after.parties.all_changes(before.parties, (_, _, _) => is_manager)
    and (after.washing == before.washing or is_manager)
    and (after.allowance == before.allowance or is_manager)
  kept = tx.keeps_rule("only the manager changes the dining room", holds)
  proved require kept
}

fn only_ceramicist_changes_studio(before: State, after: State, edit tx: Tx) {
  is_ceramicist = tx.role == Role.ceramicist.rank()
  holds = after.pieces.all_changes(before.pieces, (_, _, _) => is_ceramicist)
    and after.agreements.all_changes(before.agreements, (_, _, _) => is_ceramicist)
  kept = tx.keeps_rule("only the ceramicist changes pieces and agreements", holds)
  proved require kept
}

// ## Agreements

fn agreed_terms_never_change(before: State, after: State, edit tx: Tx) {
  holds = after.agreements.all_changes(before.agreements, (_, previous, current) => {
    match previous {
      some(agreed) => current?.terms == agreed.terms
      none => current?.terms.agreed_by == tx.user_id
    }
  })

  kept = tx.keeps_rule("an agreement is its maker's, and its terms never change", holds)
  proved require kept
}

fn agreements_only_move_on(before: State, after: State, edit tx: Tx) {
  holds = after.agreements.all_changes(before.agreements, (_, previous, current) => {
    now = current else return true
    was = previous else return now.delivered == 0 and not now.is_withdrawn
    now.delivered >= was.delivered and (was.outstanding() > 0 or now == was)
  })

  kept = tx.keeps_rule(
    "an agreement starts whole, no delivery is undone, and one that has ended never changes",
    holds,
  )
  proved require kept
}

// This adds up a piece's deliveries, so that two in one change can't share one rise in its count.
// Extras can't use up the room that its other agreements still need.
fn deliveries_reach_shelf(before: State, after: State, edit tx: Tx) {
  State { agreements, pieces, .. } = after
  holds = agreements.all_changes(before.agreements, (_, previous, current) => {
    (some(was), some(now)) = (previous, current) else return true
    if now.delivered == was.delivered and now.extra == was.extra { return true }
    piece_id = now.terms.piece_id
    arrived = agreements.total_change(before.agreements, it => it.arrived_of(piece_id))
    fulfilled = agreements.total_change(before.agreements, it => it.delivered_of(piece_id))
    (some(earlier), some(later)) =
      (before.pieces.get(piece_id), pieces.get(piece_id)) else return false
    later.details.existing - earlier.details.existing == arrived
      and later.details.can_make
        == max(earlier.details.can_make - arrived, earlier.agreed - fulfilled)
  })

  kept = tx.keeps_rule(
    "all that arrive exist, and come off what can be made, down to what's still agreed",
    holds,
  )
  proved require kept
}

// ## Suggestions

fn suggestions_are_their_authors(before: State, after: State, edit tx: Tx) {
  holds = after.suggestions.all_changes(before.suggestions, (_, previous, current) => {
    sent = previous else return current?.author_id == tx.user_id
    current is none
      and (sent.author_id == tx.user_id or tx.role == access.owner_of(sent.part).rank())
  })

  kept =
    tx.keeps_rule("a suggestion is its author's, until they take it back or it's answered", holds)
  proved require kept
}

fn nothing_in_plan_is_declined(before: State, after: State, edit tx: Tx) {
  declines_nothing = after.history.all_changes(before.history, (_, _, current) => {
    not (current is some(event) and says_declined(event))
  })

  none_was_in_plan = after.suggestions.all_changes(before.suggestions, (_, previous, _) => {
    not (previous is some(sent) and trials.are_in_plan(sent.changes, before))
  })

  kept = tx.keeps_rule(
    "the history never says that a suggestion was declined when it was in the plan",
    declines_nothing or none_was_in_plan,
  )
  proved require kept
}

// ## The history

fn history_only_grows(before: State, after: State, edit tx: Tx) {
  holds = after.history.all_changes(before.history, (_, previous, current) => {
    previous is none and current?.author_id == tx.user_id and current?.at == tx.now
  })

  kept = tx.keeps_rule("the history only grows, in each person's own name", holds)
  proved require kept
}

fn every_change_is_recorded(before: State, after: State, edit tx: Tx) {
  plan_is_unchanged = after.pieces.all_changes(before.pieces, (_, _, _) => false)
    and after.agreements.all_changes(before.agreements, (_, _, _) => false)
    and after.courses.all_changes(before.courses, (_, _, _) => false)
    and after.parties.all_changes(before.parties, (_, _, _) => false)
    and after.washing == before.washing
    and after.allowance == before.allowance
  kept = tx.keeps_rule(
    "every change to the plan is in the history",
    plan_is_unchanged or after.history.size() > before.history.size(),
  )
  proved require kept
}
