// Signing in, and a user's own account.
import calls
import server/backend { Password, Session, User }
import ./roles { Role }
import ./state { database, State, UserName }

pub fn name_of(db: State, user_id: Str) -> Text { db.names.get(user_id) else "" }

export query my_name(user: User, db: State) -> Text { name_of(db, user.id) }

pub data Viewer { name: Text, is_coordinator: Bool }

// Says who is signed in, for the page's header. A resident gets none.
export query viewer(user: User?, db: State) -> Viewer? by anyone {
  known = try user
  Viewer { name: name_of(db, known.id), is_coordinator: roles.coordinates(known.role) }
}

export query is_admin(user: User) -> Bool { user.role >= Role.admin.rank() }

// People join only by invitation, so the page never calls this. It tells a direct request why.
export mutation join(
  edit _: Session,
  name: UserName,
  email: Text,
  password: Password,
  code: Text?,
) by anyone {
  safe to repeat

  _ = (name, email, password, code)  // They're named so that a request can still have them.
  fail calls.forbidden("You need an invitation to join.")
}

export mutation sign_in(edit session: Session, email: Text, password: Password) by anyone {
  safe to repeat

  backend.sign_in(edit session, email, password, database)
}

export mutation change_password(
  edit session: Session,
  user: User,
  old_password: Password,
  new_password: Password,
) {
  backend.change_password(edit session, user, old_password, new_password, database, (_, _) => {})
}
