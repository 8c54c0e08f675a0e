// Starting on what an earlier build saved.
import test_tabs { css }
import server/scenarios { checkpoint, wait }
import ../board { row_game }
import ../games
import ../main { main_with_old_account, main_with_old_games, test_settings }
import ../helpers/accounts { signed_in }
import ../helpers/grids { claim_all, new_game }
import ../helpers/scores { finish_quarter }

test "a customer who joined by themselves still signs in, and has their squares" with scenarios {
  scenarios.run(main_with_old_account, settings: test_settings().map(it => it[..]), () => {
    (manager, ann) = (signed_in("manager"), signed_in("ann"))
    id = new_game(manager)
    claim_all(ann, id, [7])
    expect ann.send(Server.games.list(none)).games[0].own == [7]
  })
}

test "a game that was locked before there was mail sends none, and the desk says so"
    with scenarios, test_tabs {
  scenarios.run(main_with_old_games, settings: test_settings().map(it => it[..]), () => {
    game = row_game()
    game.play_out(["ann"])
    wait(1s)
    scenarios.start([])
    since = checkpoint()
    finish_quarter(game.manager, game.id)
    wait(20m, jumps: 10)
    expect since.outgoing_calls("MAIL").is_empty()
    expect game.manager.open_tab("/prize-desk").texts(css("tbody .mail"))
      == ["Won't go Locked before we sent mail", "Won't go Locked before we sent mail"]
  })
}
