// What the server saves, and the rules that it follows. Rows are held in memory, and each change is
// synced to a log on disk before the reply is sent.
import server/members
import server/saved_state
import server/store
import ../share/model { CourseDetails, PartyDetails, PieceDetails, WashingMinutes }
import ../share/roles { Role }

// A form shows the message that follows each `where`.
pub type UserName = Text
  where not it.is_blank() and it.char_count() <= 100, "Enter a name of up to 100 characters."

pub data SavedPiece { details: PieceDetails }

pub data SavedParty { details: PartyDetails }

pub data SavedCourse { details: CourseDetails, position: Int }
pub data CourseIndexes { piece: store.Index<Text> }

pub CourseIndexes is store.Indexes<Text, SavedCourse> {
  fn add_keys(edit self, _id: Text, course: SavedCourse) {
    if course.details.piece_id is some(piece_id) { @piece.add(piece_id) }
  }
}

// Everyone who has been invited may see all of these rows.
pub type State {
  pub names: store.Table<Text, UserName> = store.Table(),  // by user id
  pub pieces: store.Table<Text, SavedPiece> = store.Table(),
  pub courses: store.Table<Text, SavedCourse, store.InMemory, CourseIndexes> = store.Table(),
  pub parties: store.Table<Text, SavedParty> = store.Table(),
  pub washing: WashingMinutes = model.usual_washing,
}

pub State is store.Tables

pub const database = saved_state.Database<State>.new()

// Users sign in with an email address that they've shown is theirs. Their session is in a cookie.
pub const store_options: saved_state.Options = saved_state.Options {
  members: members.Options {
    token_transport: :cookie,
    names: :confirmed_emails,
    // So that an admin who leaves can be removed by another.
    top_role: Role.admin.rank(),
  },
}

pub State is saved_state.Stored {
  keeps_members = true
  keeps_jobs = true
  staff_role = Role.admin.rank()  // The lowest rank for an export that takes `Staff`.

  // These run after every change, and are proved for every mutation.
  fn rules(before: State, after: State, edit tx: saved_state.Tx) {
    State { names, pieces, courses, parties, washing } = after

    only_own_name = names.all_changes(before.names, (member_id, _, _) => member_id == tx.user_id)
    tx.guard_rule(
      "only an admin can set someone else's name",
      only_own_name or tx.role == Role.admin.rank(),
    )

    is_ceramicist = tx.role == Role.ceramicist.rank()
    studio_is_theirs = pieces.all_changes(before.pieces, (_, _, _) => is_ceramicist)
    kept_studio = tx.keeps_rule("only the ceramicist changes the pieces", studio_is_theirs)
    proved require kept_studio

    is_chef = tx.role == Role.chef.rank()
    menu_is_theirs = courses.all_changes(before.courses, (_, _, _) => is_chef)
    kept_menu = tx.keeps_rule("only the chef changes the menu", menu_is_theirs)
    proved require kept_menu

    is_manager = tx.role == Role.manager.rank()
    room_is_theirs = parties.all_changes(before.parties, (_, _, _) => is_manager)
      and (washing == before.washing or is_manager)
    kept_room = tx.keeps_rule("only the manager changes the dining room", room_is_theirs)
    proved require kept_room
  }

  // These are proved too, and a new release tests them on the rows that it starts with.
  fn invariants(before: State, after: State, edit checks: saved_state.Checks) {
    State { pieces, courses, .. } = after

    piece_exists = courses.all_new_values(
      before.courses,
      course => course.details.piece_id,
      chosen => if chosen is some(id) { pieces.has(id) } else { true },
    )
    kept_piece_exists = checks.keeps_rule("a course is served on a piece that exists", piece_exists)
    proved require kept_piece_exists

    not_in_use = pieces.all_changes(before.pieces, (id, _, _) => {
      pieces.has(id) or courses.count_by(it => it.piece, id) == 0
    })

    kept_not_in_use = checks.keeps_rule("a piece that's on the menu isn't removed", not_in_use)
    proved require kept_not_in_use
  }
}
