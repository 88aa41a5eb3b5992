// Signing in, and a user's own account.
import calls { Edit }
import server/backend { Password, Session, User }
import ./access
import ./roles
import ./state { database, State }

pub type UserName = state.UserName

pub data Me { name: UserName, is_owner: Bool, to_review: Int }

export query me(user: User, db: State) -> Me {
  Me {
    name: own_name(db, user),
    is_owner: roles.is_owner(user.role),
    to_review: access.count_to_review(db, user),
  }
}

fn own_name(db: State, user: User) -> UserName {
  db.names.get(user.id) else panic("every account is added with a name")
}

export mutation rename(user: User, edit db: State, name: Edit<UserName>) -> UserName {
  new_name = name.over(own_name(db, user))
  db.names.put(user.id, new_name)
  new_name
}

export mutation sign_in(edit session: Session, email: Text, password: Password) by anyone {
  safe to repeat

  backend.sign_in(edit session, email, password, database)
}

export mutation change_password(
  edit session: Session,
  user: User,
  old_password: Password,
  new_password: Password,
) {
  backend.change_password(edit session, user, old_password, new_password, database, (_, _) => {})
}
