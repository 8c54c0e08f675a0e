// Scenes run the real main on a simulated network, disk and clock.
import test_tabs { css }
import time
import server/rules
import server/scenarios { TestClient, checkpoint, move_clock, wait }
import ./account { joined }  // so that stet eval has it
import ./account { signed_in }
import ./board { row_game }
import ./games
import ./games { new_game }
import ./scoring { finish_quarter }
import ./squares { claim_all }

pub fn test_settings() -> List<Text> {
  [
    "ADMIN_EMAIL=manager@example.com",
    "ADMIN_PASSWORD=a-password",
    "SMTP={scenarios.mail_relay_address("smtp")}",
    "MAIL_FROM=app@example.com",
    "SITE_URL=https://app.example",
  ]
}

// Starts the server and runs a scene.
pub fn play(scene: fn()) {
  scenarios.run(main, settings: test_settings().map(it => it[..]), scene)
}

// A time on the sample game's day, such as "17:30".
pub fn sunday(clock: Str) -> Moment { time.parse("2027-03-07T{clock}:00Z") else never }

pub fn monday(clock: Str) -> Moment { sunday(clock) + 24h }

pub fn server_time() -> Moment { Moment.checked_from_ms(checkpoint().at) else never }

pub fn wait_until(moment: Moment) { wait(moment - server_time()) }

// Runs a scene from that time, and gives it the manager.
pub fn on_sunday(clock: Str, scene: fn(TestClient)) {
  play(() => {
    move_clock(sunday(clock) - server_time())
    scene(signed_in("manager"))
  })
}

// Saves an account as joining used to, with a password and a confirmed address but no invitation.
fn add_old_account() {
  with saved_state.Store = database.open(state.store_options) {
    hash = members.hash_password("a-password", database)
    database.change(rules.no_caller(), (_, tx) => {
      member = members.add_account(edit tx, "ann@example.com", hash, database)
      members.confirm_address(edit tx, member.id, member.name, members.allowed_by_app(), database)
    })
  }
}

fn main_with_old_account() -> u8 {
  add_old_account() catch _ { return 1 }
  main()
}

test "a customer who joined by themselves still signs in, and has their squares" with scenarios {
  scenarios.run(main_with_old_account, settings: test_settings().map(it => it[..]), () => {
    (manager, ann) = (signed_in("manager"), signed_in("ann"))
    id = new_game(manager)
    claim_all(ann, id, [7])
    expect ann.send(Server.games.list(none)).games[0].own == [7]
  })
}

// A game that was locked before there was mail differs only in having no mailings.
fn forget_mailings() {
  with saved_state.Store = database.open(state.store_options) {
    database.change(rules.no_caller(), (db, _) => db.mailings.clear())
  }
}

fn main_with_old_games() -> u8 {
  forget_mailings() catch _ { return 1 }
  main()
}

test "a game that was locked before there was mail sends none, and the desk says so"
    with scenarios, test_tabs {
  scenarios.run(main_with_old_games, settings: test_settings().map(it => it[..]), () => {
    game = row_game()
    game.play_out(["ann"])
    wait(1s)
    scenarios.start([])
    since = checkpoint()
    finish_quarter(game.manager, game.id)
    wait(20m, jumps: 10)
    expect since.outgoing_calls("MAIL").is_empty()
    expect game.manager.open_tab("/prize-desk").texts(css("tbody .mail"))
      == ["Won't go Locked before we sent mail", "Won't go Locked before we sent mail"]
  })
}
