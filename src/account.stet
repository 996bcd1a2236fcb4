// Signing in, and a member's own account. Nobody joins uninvited (see people.stet).
import calls { Edit }
import server/backend { Password, Session, Tx, User }
import ../share/spelling
import ./access
import ./roles { Role }
import ./state { database, State }

pub type UserName = state.UserName

pub fn name_of(db: State, user_id: Str) -> Text { db.names.get(user_id) else "" }

pub data Me {
  id: Text,
  name: UserName,
  role: Role,
  is_reviewer: Bool,
  is_editor: Bool,
  is_admin: Bool,
}

export query me(user: User, db: State) -> Me {
  Me {
    id: user.id,
    name: db.names.get(user.id) else panic("every account is saved with a name"),
    role: roles.with_rank(user.role),
    is_reviewer: access.is_reviewer(user.role),
    is_editor: access.is_editor(user.role),
    is_admin: access.is_admin(user.role),
  }
}

export mutation rename(edit db: State, edit tx: Tx, change: Edit<UserName>) -> UserName {
  saved = db.names.get(tx.user_id) else panic("every account is saved with a name")
  name = change.over(saved)
  spelling.check_visible(name)
  db.names.put(tx.user_id, name)
  name
}

export mutation sign_in(edit session: Session, email: Text, password: Password) by anyone {
  safe to repeat

  backend.sign_in(edit session, email, password, database)
}

export mutation change_password(
  edit session: Session,
  user: User,
  old_password: Password,
  new_password: Password,
) {
  backend.change_password(edit session, user, old_password, new_password, database, (_, _) => {})
}
