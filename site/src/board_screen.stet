// One game's screen.
import calls
import icons { Icon }
import locale
import widgets/dialog
import ../../src/account
import ../../src/board { Board }
import ../../src/games { Setup }
import ../../src/locking
import ./board_facts { why_closed }
import ./claiming { OpenBoard }
import ./copy_dialog { CopyDialog }
import ./counter_claims { CounterBoard }
import ./grid_view { Grid }
import ./layout { Shell }
import ./locked_board { LockedBoard }
import ./quarters { Quarters }

view BoardScreen(id: Text) at "/games/{id}" in Shell {
  live game = await Server.board.show(id)
  live me = await Server.account.me()
  live details = @game.details
  var opened_at = Clock.now()
  var is_copying = false

  <title>{@details.teams.matchup()}</title>
  <header>
    <hgroup>
      <h1>{@details.teams.matchup()}</h1>
      <p>"{@details.title} · {locale.date_time(@details.kickoff)}"</p>
    </hgroup>
    <div class="row screen-only">
      <a class="button ghost wide-only" href="/games/{id}/tv"><Icon name={icons.tv}/>"TV view"</a>
      <button class="ghost wide-only" on.click={Window.print()}>
        <Icon name={icons.printer}/>"Print"
      </button>
      if @me.may.has(:copy_squares) and @game.is_open {
        <button class="ghost" on.click={@is_copying = true}>
          <Icon name={icons.copy_plus}/>"Copy squares from another game"
        </button>
      }
      if @me.may.has(:run_games) {
        <a class="button ghost" href="/games/{id}/edit"><Icon name={icons.pencil}/>"Edit"</a>
        if @game.is_open { <LockButton game={@game}/> }
      }
    </div>
  </header>
  if @game.is_open and @details.closing_time is some(time) {
    <p class="alert">"Claims close {locale.date_time(time)}, and the digits are drawn then."</p>
  } else if @game.is_open and @details.kickoff < @opened_at {
    <p class="alert warning">
      "Kickoff has passed. Claims stay open, and there's no score, until the manager locks the grid."
    </p>
  }
  if @game.play is some(play) {
    <LockedBoard game={@game} sheet={play.sheet} me={@me}/>
  } else if not @game.is_open {
    <ClosedBoard game={@game}/>
  } else if @me.may.has(:help_customers) {
    <CounterBoard game={@game}/>
  } else {
    <OpenBoard game={@game} me={@me}/>
  }

  // It stays if the grid closes meanwhile, so that the manager can finish reading its report.
  if @is_copying {
    <CopyDialog game_id={id} on.close={@is_copying = false}/>
  }
}

view ClosedBoard(game: Board) {
  <p class="alert warning">
    "Claims have closed. {why_closed(game)}"
    if game.claims.is_empty() {
      " The manager can open it again by moving or removing that time."
    }
  </p>
  <div class="game-layout">
    <div class="grid-area"><Grid game={game} marked_id="" on.pick={}/></div>
    <div class="lead"><Quarters game={game}/></div>
  </div>
}

view LockButton(game: Board) {
  live decision = calls.deciding_on(Setup { id: game.id, details: game.details, is_locked: false })

  fn lock() {
    left = 100 - game.claims.size
    standing = if left == 0 {
      "Every square is claimed"
    } else {
      "{left.with_noun("square is", "squares are")} still unclaimed"
    }

    detail = "{standing}. Claims close for good, and the digits are drawn once."
    if await dialog.confirm("Lock the grid?", detail, accept: "Lock and draw") {
      await Server.locking.lock(@decision.seen)
    }
  }

  <button class="primary" on.click={await lock()}><Icon name={icons.lock}/>"Lock the grid"</button>
}
