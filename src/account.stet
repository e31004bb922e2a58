// Signing in, and a user's own account. people.stet makes the accounts.
import calls
import server/backend { Password, Session, User }
import ./access
import ../share/model { Part }
import ../share/roles { Role }
import ./state { database, State }

pub type UserName = state.UserName

pub fn name_of(db: State, user_id: Str) -> Text { db.names.get(user_id) else "" }

// `part` is the part of the plan that they may edit, if there is one.
pub data Me { name: Text, role: Role, part: Part? }

export query me(user: User, db: State) -> Me {
  role = roles.with_rank(user.role)
  Me { name: name_of(db, user.id), role, part: access.part_of(role) }
}

// Always refused, since everyone who has an account can read the plan. The page never calls this.
// It keeps its address and its parameters so that a caller is still told why.
export mutation join(
  edit _session: Session,
  name: UserName,
  email: Text,
  password: Password,
  code: Text?,
) by anyone {
  safe to repeat

  _ = (name, email, password, code)  // Their names are what a caller sends, so none has a `_`.
  fail calls.forbidden("You need an invitation to join.")
}

export mutation sign_in(edit session: Session, email: Text, password: Password) by anyone {
  safe to repeat

  backend.sign_in(edit session, email, password, database)
}

export mutation change_password(
  edit session: Session,
  user: User,
  old_password: Password,
  new_password: Password,
) {
  backend.change_password(edit session, user, old_password, new_password, database, (_, _) => {})
}
