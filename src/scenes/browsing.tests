import test_tabs { css }
import server/scenarios { wait }
import ../main { play }
import ../helpers/grids { claim_all, edit_game, lock_grid, new_game }
import ../helpers/scores { correct_to, finish_quarter }
import ../helpers/shop { bos_row, shop_with_rows }

with scenarios, test_tabs

test "each card has its game's stage and standing, with the next to play and the last to finish first" {
  play(() => {
    shop = shop_with_rows()
    correct_to(shop.manager, shop.game_id, [(3, 14)])
    later = new_game(shop.manager)
    edit_game(shop.manager, later, details => details.kickoff = details.kickoff + 168h)
    claim_all(shop.ann, later, [24])
    claim_all(shop.bo, later, [1, 2])

    tab = shop.ann.open_tab("/")
    expect tab.texts(css(".game-card .badge")) == ["1st quarter", "Claims open"]
    expect tab.texts(css(".standing")) == ["Packers 3, Bears 14", "97 squares left"]
    expect tab.texts(css(".own")) == ["You have 10 squares", "You've claimed 1 of your 3"]
    own_tile = css(".game-card:nth-child(2) rect.marked")
    expect tab.attribute(own_tile, "x") == "41" and tab.attribute(own_tile, "y") == "31"
    expect tab.count(css(".game-card:nth-child(2) rect.claimed")) == 3

    shop.play_quarters([bos_row, bos_row, bos_row, bos_row])
    wait(1s)
    expect tab.texts(css(".game-card .badge")) == ["Claims open", "Final"]

    lock_grid(shop.manager, later)
    for _ in 0..4 { finish_quarter(shop.manager, later) }
    wait(1s)
    expect tab.texts(css(".own")) == ["You have 1 square", "You have 10 squares"]
  })
}

test "the game that's being played is on the first screen, with the whole season set up" {
  play(() => {
    shop = shop_with_rows()
    correct_to(shop.manager, shop.game_id, [(3, 14)])
    for _ in 0..24 { _ = new_game(shop.manager) }
    expect shop.ann.open_tab("/").is_visible("Packers 3, Bears 14")
  })
}
