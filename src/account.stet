// Signing in, and a user's own account. Nobody joins by themselves: a lead invites them.
import server/backend { Password, Session, User }
import ../share/names { Name }
import ./roles { Role }
import ./state { database, State }

pub data Me { name: Name, role: Role }

pub fn name_of(db: State, user_id: Str) -> Text { db.names.get(user_id) else "" }

pub fn own_name(db: State, user_id: Str) -> Name {
  db.names.get(user_id) else panic("an account is made with a name")
}

// Returns their names in order, with each person once.
pub fn names_of(db: State, user_ids: [Text]) -> List<Text> {
  Map.of(user_ids, id => (id, name_of(db, id))).values().sorted()
}

export query me(user: User, db: State) -> Me {
  Me { name: own_name(db, user.id), role: roles.with_rank(user.role) }
}

export mutation sign_in(edit session: Session, email: Text, password: Password) by anyone {
  safe to repeat

  backend.sign_in(edit session, email, password, database)
}

export mutation change_password(
  edit session: Session,
  user: User,
  old_password: Password,
  new_password: Password,
) {
  backend.change_password(edit session, user, old_password, new_password, database, (_, _) => {})
}
