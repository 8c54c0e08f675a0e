// The name that someone's squares show, and how they hear that they've won.
import calls { Edit }
import server/backend { Tx, User }
import server/private_rows { Private }
import ./access
import ./account
import ./mail_record
import ./state { Phone, State, UserName }

pub data Profile { name: UserName, phone: Phone?, wants_mail: Bool }

export query own(user: User, db: State) -> Profile {
  Profile {
    name: account.name_of(db, user.id),
    phone: access.phone(db, user, user.id),
    wants_mail: not db.mail_turned_off.has(user.id),
  }
}

export mutation update(user: User, edit db: State, edit tx: Tx, change: Edit<Profile>) -> Profile {
  profile = change.over(own(user, db))
  db.names.put(tx.user_id, profile.name)
  match profile.phone {
    some(phone) => db.phones.put(tx.user_id, Private(tx.user_id, phone))
    none => db.phones.remove(tx.user_id)
  }

  if profile.wants_mail {
    mail_record.drop_missed(edit db, tx, tx.user_id)
    db.mail_turned_off.remove(tx.user_id)
  } else if not db.mail_turned_off.has(tx.user_id) {
    db.mail_turned_off.insert(tx.user_id, tx.now)
  }

  profile
}
