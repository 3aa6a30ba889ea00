// Signing in, and a user's own account.
import calls
import server/backend { Password, Session, User }
import ./access
import ./roles { Role }
import ./state { database, State }

pub type UserName = state.UserName

pub fn name_of(db: State, user_id: Str) -> Text { db.names.get(user_id) else "" }

// Who is signed in, and what the page should offer them.
pub data Me {
  name: Text,
  role: Role,
  may_mend: Bool,
  may_produce: Bool,
  may_animate: Bool,
  may_invite: Bool,
  may_give_roles: Bool,
}

export query me(user: User, db: State) -> Me {
  Me {
    name: name_of(db, user.id),
    role: roles.with_rank(user.role),
    may_mend: access.may(user, :mend),
    may_produce: access.may(user, :produce),
    may_animate: access.may(user, :animate),
    may_invite: user.role >= Role.producer.rank(),
    may_give_roles: user.role >= Role.admin.rank(),
  }
}

// People only join by invitation, so the page never calls this. Any other caller is told why.
export mutation join(
  edit _: Session,
  name: UserName,
  email: Text,
  password: Password,
  code: Text?,
) by anyone {
  safe to repeat

  // Without these parameters, a request would be refused for its fields, and not told why.
  _ = (name, email, password, code)
  fail calls.forbidden("You need an invitation to join.")
}

export mutation sign_in(edit session: Session, email: Text, password: Password) by anyone {
  safe to repeat

  backend.sign_in(edit session, email, password, database)
}

export mutation change_password(
  edit session: Session,
  user: User,
  old_password: Password,
  new_password: Password,
) {
  backend.change_password(edit session, user, old_password, new_password, database, (_, _) => {})
}
