// What staff and managers do to other people's accounts. Each can change those of a lower rank, and
// managers can also demote or disable each other. Nobody can change their own, so a manager is
// always left.
//
// Nothing here sets a password or an address, since whoever can do that can sign in as anyone, and
// read what's private to them. People choose their own passwords, by a link that's mailed to them.
import calls { Edit }
import fields
import server/backend { After, Staff, Tx, User }
import server/members
import server/password_reset
import ./access
import ./account
import ./account_mail
import ./mail_record
import ./roles
import ./roles { Role }
import ./state { database, State, UserName }

// A new server has nobody to send an invitation. If no manager can sign in, a new ADMIN_EMAIL adds
// another, who can then disable the old ones.
pub fn add_first_manager() {
  members.add_admin_from_env_with(
    "ADMIN_EMAIL",
    "ADMIN_PASSWORD",
    database,
    Role.manager.rank(),
    (draft, manager) => { draft.state.names.insert(manager.id, "Counter manager") },
  )
}

pub data Person {
  key id: Text,
  name: UserName,
  email: Text,
  phone: Text?,
  role: Role,
  is_invited: Bool,
  is_disabled: Bool,
  may_change: Bool,
}

pub Person is fields.Fields

export query list(user: User) -> List<Person> {
  access.permit(user.role, :see_people)
  database.members().list().items.map(member => Person {
    id: member.id,
    name: account.name_of(database.state(), member.id),
    email: member.name,
    phone: access.phone(database.state(), user, member.id),
    role: roles.with_rank(member.role),
    is_invited: member.invited,
    is_disabled: member.disabled,
    may_change: access.may_change_account(user, member),
  })
}

pub data Customer { key id: Text, name: Text, email: Text }

// Those whom staff may claim a square for.
export query customers(user: User) -> List<Customer> {
  access.permit(user.role, :see_people)
  database.members().list().items.filter(access.may_be_given_squares).map(member => Customer {
    id: member.id,
    name: account.name_of(database.state(), member.id),
    email: member.name,
  })
}

// ## Changes that Stet's sign-in checks
// It makes these only with a permission from `members.as_staff`, so each takes `Staff`. It then
// refuses an account whose rank is too high. It would let staff give their own role, so the two
// that give one ask access.stet as well.

// Adds an account, and mails them a link. Checking the mail settings needs a port, which a
// transaction can't use. So this returns `After`, and Invitation's `save` is the transaction.
export mutation invite(_: Staff, name: UserName, email: Text, role: Role) -> After<Invitation, ()> {
  account_mail.check_can_send()
  After(Invitation { name, email, role })
}

data Invitation { name: UserName, email: Text, role: Role }

Invitation is backend.Change {
  fn save(self, staff: Staff, edit db: State, edit tx: Tx) {
    // Whoever is already here keeps their name and their role, and nothing but names is touched.
    claim every id: Text {
      if (old db).names.row(id) is some(name) {
        db.names.row(id) == name and every given in tx.members.new_roles() {
          given.id != id or (old tx).members.new_roles().has(given)
        }
      }
    }

    claim identical(db, State { ..old db, names: db.names })

    if @role is not :customer { access.permit(staff.role, :give_roles) }

    // The library would hand a pending account to the newcomer.
    if tx.members.by_name(@email) is some(existing) {
      fail calls.invalid("That address is {account.name_of(db, existing.id)}'s.", field: "email")
    }

    member = password_reset.invite(edit tx, @email, members.as_staff(staff), database)
    db.names.insert(member.id, @name)
    members.set_role(edit tx, member.id, @role.rank(), members.as_staff(staff), database)
  }
}

// Removes someone who hasn't accepted, which ends their link and frees their address.
export mutation withdraw(staff: Staff, edit db: State, edit tx: Tx, id: Text) {
  members.withdraw_invitation(edit tx, id, members.as_staff(staff), database)
  if db.squares.all_by(it => it.by_owner).under(id).count() > 0 {
    fail calls.invalid(
      "They have squares, so their name has to stay. You can disable them instead."
    )
  }

  db.names.remove(id)
}

export mutation set_role(staff: Staff, edit _db: State, edit tx: Tx, id: Text, role: Role) {
  access.permit(staff.role, :give_roles)
  members.set_role(edit tx, id, role.rank(), members.as_staff(staff), database)
}

// For someone who has left. They're signed out and can't sign in, and their rows stay.
export mutation set_disabled(
  staff: Staff,
  edit db: State,
  edit tx: Tx,
  id: Text,
  is_disabled: Bool,
) {
  if is_disabled {
    members.disable(edit tx, id, members.as_staff(staff), database)
  } else {
    mail_record.drop_missed(edit db, tx, id)
    members.enable(edit tx, id, members.as_staff(staff), database)
  }
}

// ## Changes that the app checks
// Stet's sign-in asks for no permission for these, so each takes `User` and asks access.stet, which
// goes by rank in the same way.

// For a name that was mistyped, or that shouldn't be on the shop's television.
export mutation rename(
  user: User,
  edit db: State,
  edit tx: Tx,
  id: Text,
  change: Edit<UserName>,
) -> UserName {
  access.permit_renaming(user, tx, id)
  name = change.over(db.names.get(id) else fail calls.not_found())
  db.names.put(id, name)
  name
}

// For someone who hasn't accepted. It mails a fresh invitation, and ends their old link.
export mutation send_new_link(_: User, id: Text) -> After<NewLink, ()> {
  account_mail.check_can_send()
  After(NewLink { id })
}

data NewLink { id: Text }

NewLink is backend.Change {
  fn save(self, user: User, edit db: State, edit tx: Tx) {
    claim identical(db, old db) and tx.members.new_roles() == (old tx).members.new_roles()

    access.permit_new_link(user, tx, @id)
    password_reset.queue_code(edit tx, @id, database)
  }
}
