// Signing in, and a user's own account.
import calls
import server/backend { Password, Session, User }
import ./access
import ./stamp { Signature, Stamp }
import ./state { database, State }

pub type UserName = state.UserName

pub fn name_of(db: State, user_id: Str) -> Text { db.names.get(user_id) else "" }

pub fn signature(db: State, stamp: Stamp) -> Signature {
  Signature { name: name_of(db, stamp.by), at: stamp.at }
}

// Who is signed in, and which parts of the app the page should offer them.
pub data Me { name: Text, is_in_office: Bool, is_manager: Bool, to_pack: Int }

export query me(user: User, db: State) -> Me {
  Me {
    name: name_of(db, user.id),
    is_in_office: access.is_in_office(user),
    is_manager: access.is_manager(user),
    to_pack: access.orders_that_are(db, user, :waiting).size,
  }
}

// Nobody creates their own account, since this app moves cash. The page never calls this, and it's
// only here to tell other callers so.
export mutation join(
  edit _session: Session,
  name: UserName,
  email: Text,
  password: Password,
  code: Text?,
) by anyone {
  safe to repeat

  _ = (name, email, password, code)  // A caller sends these by name.
  fail calls.forbidden("You need an invitation to join.")
}

export mutation sign_in(edit session: Session, email: Text, password: Password) by anyone {
  safe to repeat

  backend.sign_in(edit session, email, password, database)
}

export mutation change_password(
  edit session: Session,
  user: User,
  old_password: Password,
  new_password: Password,
) {
  backend.change_password(edit session, user, old_password, new_password, database, (_, _) => {})
}
