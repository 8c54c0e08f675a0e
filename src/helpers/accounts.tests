// The people in a scene. Each goes by a name such as "ann", whose address is ann@example.com.
import calls { Edit }
import test_tabs { BrowserTab }
import server/scenarios { TestClient, anonymous, as_user, checkpoint }
import ../account
import ../people
import ../profile { Profile }
import ../reset
import ../roles { Role }
import ../state { Phone, UserName }
import ./mailbox { mailed_code }

// The settings in `play` add a manager, who is `signed_in("manager")`.
//
// `Server.FILE.NAME(…)` makes the call that the page would. A client's `send` sends it and returns
// the result, or fails as it would on the page. `post_call` returns the whole reply.
pub fn signed_in(name: Str) -> TestClient {
  signing_in = Server.account.sign_in("{name}@example.com", "a-password")
  as_user(name).with_login(anonymous().post_call(signing_in))
}

pub fn sign_in_by_form(tab: BrowserTab, name: Str, password: Str) {
  tab.type("Email", "{name}@example.com")
  tab.type("Password", password)
  tab.click("Sign in")
}

// Returns someone who has accepted the manager's invitation, and their account's id.
pub fn invited(name: Str, role: Role = :customer) -> (TestClient, Text) {
  (manager, since) = (signed_in("manager"), checkpoint())
  manager.send(Server.people.invite(name, "{name}@example.com", role))
  anonymous().send(Server.reset.set_password(mailed_code(name, since), "a-password"))
  (signed_in(name), listed_id(manager, name))
}

pub fn new_customer(name: Str) -> TestClient { invited(name).0 }

pub fn id_of(person: TestClient) -> Text { person.send(Server.account.me()).id }

pub fn listed_id(staff: TestClient, name: Str) -> Text {
  everyone = staff.send(Server.people.list())
  copy (everyone.first_where(it => it.email == "{name}@example.com") else panic("not listed")).id
}

pub fn set_disabled(staff: TestClient, name: Str, is_disabled: Bool) {
  staff.send(Server.people.set_disabled(listed_id(staff, name), is_disabled))
}

pub fn set_phone_call(person: TestClient, phone: Phone) -> calls.ExportCall<Profile> {
  saved = person.send(Server.profile.own())
  Server.profile.update(Edit.of(saved, Profile { ..saved, phone }))
}

pub fn set_mail_call(person: TestClient, wants_mail: Bool) -> calls.ExportCall<Profile> {
  saved = person.send(Server.profile.own())
  Server.profile.update(Edit.of(saved, Profile { ..saved, wants_mail }))
}

pub fn set_mail(person: TestClient, wants_mail: Bool) {
  _ = person.send(set_mail_call(person, wants_mail))
}

pub fn take_name(person: TestClient, name: UserName) {
  saved = person.send(Server.profile.own())
  _ = person.send(Server.profile.update(Edit.of(saved, Profile { ..saved, name })))
}
