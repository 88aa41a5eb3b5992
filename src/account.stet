// Signing in, and a user's own account.
import calls { Edit }
import server/backend { Password, Session, User }
import ./access
import ./roles
import ./spelling
import ./state { database, State }

pub type UserName = state.UserName

pub data Me { name: UserName, is_owner: Bool, to_review: Int }

export query me(user: User, db: State) -> Me {
  Me {
    name: own_name(db, user),
    is_owner: roles.is_owner(user.role),
    to_review: access.count_to_review(db, user),
  }
}

fn own_name(db: State, user: User) -> UserName {
  db.names.get(user.id) else panic("every account is added with a name")
}

export mutation rename(user: User, edit db: State, name: Edit<UserName>) -> UserName {
  new_name = name.over(own_name(db, user))
  set_name(edit db, user.id, new_name)
  new_name
}

// The owner reviews and pays people by name, so no two may share one.
pub fn set_name(edit db: State, id: Str, name: UserName) {
  if spelling.name_key(name).is_empty() { fail calls.invalid("Enter a name that can be read.") }
  if spelling.changes_direction(name) {
    fail calls.invalid(
      "That has an unseen character that changes the direction of text. Type the name afresh."
    )
  }

  if is_anothers_name(db, id, name) {
    fail calls.invalid("Someone here already has that name. Add an initial or a family name.")
  }

  db.names.put(id, name)
}

pub fn is_anothers_name(db: State, id: Str, name: Str) -> Bool {
  key = spelling.name_key(name)
  db.names.all().to_list().any(((other_id, it)) => other_id != id and spelling.name_key(it) == key)
}

export mutation sign_in(edit session: Session, email: Text, password: Password) by anyone {
  safe to repeat

  backend.sign_in(edit session, email, password, database)
}

export mutation change_password(
  edit session: Session,
  user: User,
  old_password: Password,
  new_password: Password,
) {
  backend.change_password(edit session, user, old_password, new_password, database, (_, _) => {})
}
