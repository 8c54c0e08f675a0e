// The name that someone's squares show, and a number for the counter to call if they win.
import calls { Edit }
import server/backend { Tx, User }
import server/private_rows { Private }
import ./access
import ./account
import ./state { Phone, State, UserName }

pub data Profile { name: UserName, phone: Phone? }

export query own(user: User, db: State) -> Profile {
  Profile { name: account.name_of(db, user.id), phone: access.phone(db, user, user.id) }
}

export mutation update(user: User, edit db: State, edit tx: Tx, change: Edit<Profile>) -> Profile {
  profile = change.over(own(user, db))
  db.names.put(tx.user_id, profile.name)
  match profile.phone {
    some(phone) => db.phones.put(tx.user_id, Private(tx.user_id, phone))
    none => db.phones.remove(tx.user_id)
  }

  profile
}
