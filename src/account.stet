// Signing in, and a user's own account.
import calls
import server/backend { Password, Session, User }
import ./roles
import ./roles { Role }
import ./state { database, State }

pub type UserName = state.UserName

pub fn name_of(db: State, user_id: Str) -> Text { db.names.get(user_id) else "" }

export query my_name(user: User, db: State) -> Text { name_of(db, user.id) }

export query is_lead(user: User) -> Bool { roles.is_lead(user.role) }
export query is_admin(user: User) -> Bool { user.role >= Role.admin.rank() }

// Whoever gets in sees the whole board, so an invitation is the only way. No screen calls this, and
// it's only here to say so to anyone who does.
export mutation join(
  edit _session: Session,
  name: UserName,
  email: Text,
  password: Password,
  code: Text?,
) by anyone {
  safe to repeat

  claim fails calls.CallError(e) and e.message == "You need an invitation to join."

  _ = (name, email, password, code)  // Their names are the call's, so they can't begin with `_`.
  fail calls.forbidden("You need an invitation to join.")
}

export mutation sign_in(edit session: Session, email: Text, password: Password) by anyone {
  safe to repeat

  backend.sign_in(edit session, email, password, database)
}

export mutation change_password(
  edit session: Session,
  user: User,
  old_password: Password,
  new_password: Password,
) {
  backend.change_password(edit session, user, old_password, new_password, database, (_, _) => {})
}
