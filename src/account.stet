// Signing in, and a user's own account.
import server/backend { Password, Session, User }
import ./roles
import ./roles { Role }
import ./state { database, State }

pub type UserName = state.UserName

pub fn name_of(db: State, user_id: Str) -> Text { db.names.get(user_id) else "" }

pub data Me { name: Text, role: Role, may_plan: Bool, may_direct: Bool }

export query me(user: User, db: State) -> Me {
  Me {
    name: name_of(db, user.id),
    role: roles.with_rank(user.role),
    may_plan: state.may(user, :plan),
    may_direct: state.may(user, :direct),
  }
}

// A server that was started with no settings has no accounts, and the sign-in screen then says how
// to add the director's.
export query has_accounts(_user: User?, db: State) -> Bool by anyone { db.names.size() > 0 }

export mutation sign_in(edit session: Session, email: Text, password: Password) by anyone {
  safe to repeat

  backend.sign_in(edit session, email, password, database)
}

export mutation change_password(
  edit session: Session,
  user: User,
  old_password: Password,
  new_password: Password,
) {
  backend.change_password(edit session, user, old_password, new_password, database, (_, _) => {})
}
