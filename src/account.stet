// Signing in, and a user's own account.
import calls
import unicode
import extra/text_order
import server/backend { Password, Session, User }
import ./access
import ./roles { Role }
import ./state { database, State }

pub type UserName = state.UserName

pub fn name_of(db: State, user_id: Str) -> Text { db.names.get(user_id) else "" }

// The key to sort a name by. It ignores capitals, accents, and spaces at either end.
pub fn alphabetical(name: Str) -> Text { text_order.sort_key(unicode.trim(name)) }

// What a history entry or a closed run calls someone, given the name that was saved in it.
pub fn name_on_record(db: State, user_id: Str, saved_name: Text?) -> Text {
  saved_name else db.names_at_upgrade.get(user_id) else ""
}

pub data Me { id: Text, name: Text, is_supervisor: Bool, is_admin: Bool, has_shifts: Bool }

export query me(user: User, db: State) -> Me {
  Me {
    id: user.id,
    name: name_of(db, user.id),
    is_supervisor: user.role >= Role.supervisor.rank(),
    is_admin: user.role >= Role.admin.rank(),
    has_shifts: access.has_shifts(db, user),
  }
}

// Nobody joins without an invitation. No screen calls this, and it's only here to tell anyone who
// does why not.
export mutation join(
  edit _: Session,
  name: UserName,
  email: Text,
  password: Password,
  code: Text?,
) by anyone {
  safe to repeat

  _ = (name, email, password, code)  // Without these, a request would be refused as malformed.
  fail calls.forbidden("You need an invitation to join.")
}

export mutation sign_in(edit session: Session, email: Text, password: Password) by anyone {
  safe to repeat

  backend.sign_in(edit session, email, password, database)
}

export mutation change_password(
  edit session: Session,
  user: User,
  old_password: Password,
  new_password: Password,
) {
  backend.change_password(edit session, user, old_password, new_password, database, (_, _) => {})
}
