// Signing in, and a user's own account. Accounts are made by invitation, in people.stet.
import calls
import server/backend { Password, Session, User }
import ./access
import ./roles { Role }
import ./state { database, State }

pub type UserName = state.UserName

pub fn name_of(db: State, user_id: Str) -> Text { db.names.get(user_id) else "" }

pub data Me { name: Text, role: Role, has_children: Bool }

export query me(user: User, db: State) -> Me {
  Me {
    name: name_of(db, user.id),
    role: roles.with_rank(user.role),
    has_children: not access.own_passes(db, user).is_empty(),
  }
}

// The app holds children's names and whereabouts, so nobody signs up by themselves. The page never
// calls this. It's here to tell anyone who does what they need instead.
export mutation join(
  edit _session: Session,
  name: UserName,
  email: Text,
  password: Password,
  code: Text?,
) by anyone {
  safe to repeat

  claim fails  // Nobody gets an account without an invitation.

  _ = (name, email, password, code)  // A request's fields go by these names.
  fail calls.forbidden("You need an invitation to join.")
}

export mutation sign_in(edit session: Session, email: Text, password: Password) by anyone {
  safe to repeat

  backend.sign_in(edit session, email, password, database)
}

export mutation change_password(
  edit session: Session,
  user: User,
  old_password: Password,
  new_password: Password,
) {
  backend.change_password(edit session, user, old_password, new_password, database, (_, _) => {})
}
