// Signing in, and a user's own account.
import calls
import server/backend { Password, Session, User }
import ./access
import ./state { database, State }

pub type UserName = state.UserName

pub fn name_of(db: State, user_id: Str) -> Text { db.names.get(user_id) else "" }

// `to_answer` and `to_decide` count the claims that are waiting for this person.
pub data Me { name: Text, is_approver: Bool, is_admin: Bool, to_answer: Int, to_decide: Int }

export query me(user: User, db: State) -> Me {
  who = access.viewer(user)
  Me {
    name: name_of(db, user.id),
    is_approver: access.is_approver(user.role),
    is_admin: access.is_admin(user.role),
    to_answer: access.count_own_claims(db, who, :returned),
    to_decide: access.count_to_decide(db, who),
  }
}

// Nobody can join. This says so to a page that was loaded while they still could.
export mutation join(name: UserName, email: Text, password: Password, code: Text?) by anyone {
  _ = (name, email, password, code)
  fail calls.forbidden("You need an invitation to join. Ask an administrator for one.")
}

export mutation sign_in(edit session: Session, email: Text, password: Password) by anyone {
  safe to repeat

  backend.sign_in(edit session, email, password, database)
}

export mutation change_password(
  edit session: Session,
  user: User,
  old_password: Password,
  new_password: Password,
) {
  backend.change_password(edit session, user, old_password, new_password, database, (_, _) => {})
}
