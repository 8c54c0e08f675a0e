// A customer's own prizes.
import icons { Icon }
import locale
import ../../share/scoresheet { ordinal }
import ../../src/prizes { WonPrize }
import ./layout { Shell }

view PrizesScreen() at "/prizes" in Shell {
  live won = await Server.prizes.own()

  <title>"Your prizes"</title>
  <h1>"Your prizes"</h1>
  if @won.is_empty() {
    <p class="empty">
      "Nothing yet. When a quarter ends on one of your squares, its prize shows here."
    </p>
  } else {
    <ul class="list card">
      for prize in @won key (prize.win.game_id, prize.win.quarter) { <PrizeRow prize={prize}/> }
    </ul>
  }
}

view PrizeRow(prize: WonPrize) {
  <li>
    <Icon name={icons.trophy}/>
    <div>
      <strong>{locale.list(prize.prizes)}</strong>
      <small>
        <a href="/games/{prize.win.game_id}">{prize.game}</a>
        " · {ordinal(prize.win.quarter)} quarter · {locale.moment_date(prize.kickoff)}"
      </small>
    </div>
    if prize.receipt is some(receipt) {
      <span class="badge">"Collected {locale.moment_date(receipt.at)}"</span>
    } else {
      <span class="badge success">"Waiting at the counter"</span>
    }
  </li>
}

// Draws nothing unless there's something to collect.
pub view PrizesWaiting(won: List<WonPrize>) {
  live waiting = won.filter(prize => prize.receipt is none).flat_map(prize => prize.prizes)

  if not @waiting.is_empty() {
    <p class="alert success">
      <Icon name={icons.trophy}/>
      <span>
        <strong>"You won! "</strong> "Waiting for you at the counter: {locale.list(@waiting)}."
      </span>
    </p>
  }
}
