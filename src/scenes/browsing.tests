import test_tabs { css }
import server/scenarios { wait }
import ../board { row_game }
import ../main { play }
import ../helpers/grids { claim_all, edit_game, lock_grid, new_game }
import ../helpers/scores { correct_to, finish_quarter }

with scenarios, test_tabs

test "each card has its game's stage and standing, with the next to play and the last to finish first" {
  play(() => {
    game = row_game()
    correct_to(game.manager, game.id, [(3, 14)])
    later = new_game(game.manager)
    edit_game(game.manager, later, details => details.kickoff = details.kickoff + 168h)
    claim_all(game.ann, later, [24])
    claim_all(game.bo, later, [1, 2])

    tab = game.ann.open_tab("/")
    expect tab.texts(css(".game-card .badge")) == ["1st quarter", "Claims open"]
    expect tab.texts(css(".standing")) == ["Packers 3, Bears 14", "97 squares left"]
    expect tab.texts(css(".own")) == ["You have 10 squares", "You've claimed 1 of your 3"]
    own_tile = css(".game-card:nth-child(2) rect.marked")
    expect tab.attribute(own_tile, "x") == "41" and tab.attribute(own_tile, "y") == "31"
    expect tab.count(css(".game-card:nth-child(2) rect.claimed")) == 3

    game.play_out(["bo", "bo", "bo", "bo"])
    wait(1s)
    expect tab.texts(css(".game-card .badge")) == ["Claims open", "Final"]

    lock_grid(game.manager, later)
    for _ in 0..4 { finish_quarter(game.manager, later) }
    wait(1s)
    expect tab.texts(css(".own")) == ["You have 1 square", "You have 10 squares"]
  })
}

test "the game that's being played is on the first screen, with the whole season set up" {
  play(() => {
    game = row_game()
    correct_to(game.manager, game.id, [(3, 14)])
    for _ in 0..24 { _ = new_game(game.manager) }
    expect game.ann.open_tab("/").is_visible("Packers 3, Bears 14")
  })
}
