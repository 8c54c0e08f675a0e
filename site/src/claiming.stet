// The board while claims are open, as a customer sees it.
import icons { Icon }
import widgets/dialog
import widgets/toasts
import ../../share/grid { Square }
import ../../src/account { Me }
import ../../src/board { Board, Holding }
import ../../src/squares
import ./board_facts { holding_at, players, random_free_square, squares_of }
import ./grid_view { Grid }
import ./quarters { Quarters }

pub view OpenBoard(game: Board, me: Me) {
  fn pick(square: Square) {
    held = holding_at(game, square) else return await Server.squares.claim_own(game.id, square)
    if held.owner_id == me.id {
      await ask_to_free(game.id, held, "Give back square {square}?", "Give it back")
    } else {
      toasts.show("Square {square} belongs to {held.name}.")
    }
  }

  <div class="game-layout">
    <section class="card stack lead screen-only">
      <h2>"Your squares"</h2>
      <Allowance
        game={game}
        customer_id={me.id}
        on.pick_at_random={await pick(random_free_square(game) else return)}
      />
    </section>
    <div class="grid-area"><Grid game={game} marked_id={me.id} on.pick={await pick(value)}/></div>
    <div class="stack panels"><Quarters game={game}/><Players game={game}/></div>
  </div>
}

pub fn ask_to_free(game_id: Text, held: Holding, question: Text, accept: Text) {
  if await dialog.confirm(question, "Anyone can then claim it.", accept: accept) {
    await Server.squares.free(game_id, held.square, held.owner_id)
  }
}

pub view Allowance(game: Board, customer_id: Str, on.pick_at_random) {
  live held = squares_of(game, customer_id)
  live left = min(game.details.allowance - @held.size, 100 - game.claims.size)

  <p class="allowance"><strong>"{@held.size}"</strong> " of {game.details.allowance} claimed"</p>
  if @left > 0 {
    <p class="muted">
      "Tap any free square. There's no best one, since the digits aren't drawn yet."
    </p>
    <button class="primary" on.click={await on.pick_at_random()}>
      <Icon name={icons.dices}/>
      "Pick one at random"
    </button>
  } else if @held.size > game.details.allowance {
    <p class="muted">
      "The allowance has been lowered. These squares stay, but one that's given back can't be replaced."
    </p>
  } else if game.claims.size == 100 {
    <p class="muted">
      "The grid is full. The digits are drawn when "
      if game.details.closing_time is none { "the manager locks it." } else { "claims close." }
    </p>
  } else {
    <p class="muted">"That's the whole allowance. To swap a square, tap it to give it back."</p>
  }
}

pub view Players(game: Board) {
  <section class="card stack">
    <h2>"Who's in"</h2>
    <label>
      "{game.claims.size} of 100 squares claimed"
      <progress max="100" value={game.claims.size}></progress>
    </label>
    <ul class="row chips players">
      for player in players(game) {
        <li class="badge">"{player.name} × {player.square_count}"</li>
      }
    </ul>
  </section>
}
