// Signing in, and a user's own account. Accounts are made in people.stet.
import server/backend { Password, Session, User }
import server/members { Member, Members }
import ./access
import ./access { Action }
import ./state { database, State, UserName }

pub fn name_of(db: State, user_id: Str) -> UserName { db.names.get(user_id) else "Someone" }

// People choose their own names, so staff go by this to tell them apart.
pub fn email_of(user_id: Str) -> Text { database.members().get(user_id)?.name else "" }

// Someone as the staff see them, with the address that tells them from a namesake.
pub data Contact { name: Text, email: Text }

pub fn Contact.new(db: State, everyone: Members, id: Str) -> Contact {
  Contact { name: name_of(db, id), email: lasting_account(everyone, id).name }
}

// For someone who holds a square or has signed in.
pub fn lasting_account(everyone: Members, id: Str) -> Member {
  everyone.get(id) else panic("only an invitation with no squares is ever removed")
}

pub data Me { id: Text, name: Text, may: List<Action> }

export query me(user: User, db: State) -> Me {
  Me { id: user.id, name: name_of(db, user.id), may: access.allowed(user) }
}

export mutation sign_in(edit session: Session, email: Text, password: Password) by anyone {
  safe to repeat

  backend.sign_in(edit session, email, password, database)
}

export mutation change_password(
  edit session: Session,
  user: User,
  old_password: Password,
  new_password: Password,
) {
  backend.change_password(edit session, user, old_password, new_password, database, (_, _) => {})
}
