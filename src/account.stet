// Signing in, and a user's own account. Nobody joins by themselves: see people.stet.
import time { Date }
import server/backend { Now, Password, ServerZone, Session, User }
import ./access
import ./office
import ./roles { Role }
import ./state { database, State }

pub fn name_of(db: State, user_id: Str) -> Text { db.names.get(user_id) else "" }

// The page offers only what this says, and doesn't test roles itself.
pub data Me { name: Text, role: Role, today: Date, may_keep_book: Bool, may_manage_people: Bool }

export query me(user: User, db: State, now: Now, zone: ServerZone) -> Me {
  Me {
    name: name_of(db, user.id),
    role: roles.with_rank(user.role),
    today: office.today(now, zone),
    may_keep_book: access.may(user.role, :keep_book),
    may_manage_people: access.may(user.role, :manage_people),
  }
}

export mutation sign_in(edit session: Session, email: Text, password: Password) by anyone {
  safe to repeat

  backend.sign_in(edit session, email, password, database)
}

export mutation change_password(
  edit session: Session,
  user: User,
  old_password: Password,
  new_password: Password,
) {
  backend.change_password(edit session, user, old_password, new_password, database, (_, _) => {})
}
