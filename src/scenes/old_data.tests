// Starting on what an earlier build saved.
import test_tabs { css }
import server/scenarios { checkpoint, wait }
import ../games
import ../main { main_with_old_account, main_with_old_games, test_settings }
import ../helpers/accounts { signed_in }
import ../helpers/grids { claim_all, new_game }
import ../helpers/scores { finish_quarter }
import ../helpers/shop { anns_row, shop_with_rows }

test "a customer who joined by themselves still signs in, and has their squares" with scenarios {
  scenarios.run(main_with_old_account, settings: test_settings().map(it => it[..]), () => {
    (manager, ann) = (signed_in("manager"), signed_in("ann"))
    id = new_game(manager)
    claim_all(ann, id, [7])
    expect ann.send(Server.games.list(none)).games[0].own == [7]
  })
}

test "a game that was locked before there was mail sends none, and the desk says so"
    with scenarios, test_tabs {
  scenarios.run(main_with_old_games, settings: test_settings().map(it => it[..]), () => {
    shop = shop_with_rows()
    shop.play_quarters([anns_row])
    wait(1s)
    scenarios.start([])
    since = checkpoint()
    finish_quarter(shop.manager, shop.game_id)
    wait(20m, jumps: 10)
    expect since.outgoing_calls("MAIL").is_empty()
    expect shop.manager.open_tab("/prize-desk").texts(css("tbody .mail"))
      == ["Won't go Locked before we sent mail", "Won't go Locked before we sent mail"]
  })
}
