// The ways to start the server. Scenes run the real main on a simulated network, disk and clock.
// `stet eval` looks for `play` here, and the tests' other shared helpers are in helpers/.
import server/rules
import server/scenarios
import ./helpers/accounts { invited, new_customer, signed_in }  // so that stet eval has them

pub fn test_settings() -> List<Text> {
  [
    "ADMIN_EMAIL=manager@example.com",
    "ADMIN_PASSWORD=a-password",
    "SMTP={scenarios.mail_relay_address("smtp")}",
    "MAIL_FROM=app@example.com",
    "SITE_URL=https://app.example",
  ]
}

// Starts the server and runs a scene.
pub fn play(scene: fn()) {
  scenarios.run(main, settings: test_settings().map(it => it[..]), scene)
}

// Saves an account as joining used to, with a password and a confirmed address but no invitation.
fn add_old_account() {
  with saved_state.Store = database.open(state.store_options) {
    hash = members.hash_password("a-password", database)
    database.change(rules.no_caller(), (_, tx) => {
      member = members.add_account(edit tx, "ann@example.com", hash, database)
      members.confirm_address(edit tx, member.id, member.name, members.allowed_by_app(), database)
    })
  }
}

pub fn main_with_old_account() -> u8 {
  add_old_account() catch _ { return 1 }
  main()
}

// A game that was locked before there was mail differs only in having no mailings.
fn forget_mailings() {
  with saved_state.Store = database.open(state.store_options) {
    database.change(rules.no_caller(), (db, _) => db.mailings.clear())
  }
}

pub fn main_with_old_games() -> u8 {
  forget_mailings() catch _ { return 1 }
  main()
}
