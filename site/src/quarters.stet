// Each quarter's prizes, and what became of them.
import locale
import ../../src/board { Board, QuarterResult }

pub view Quarters(game: Board) {
  <section class="card stack">
    <h2>
      if game.play is none { "Prizes" } else { "Quarter by quarter" }
    </h2>
    <ol class="quarters">
      for result in game.quarters { <QuarterRow game={game} result={result}/> }
    </ol>
  </section>
}

view QuarterRow(game: Board, result: QuarterResult) {
  <li class.won={result.outcome is :won(_)}>
    <span class="quarter">"Q{result.quarter}"</span>
    <div>
      match result.outcome {
        :undecided => {}
        :won(_) => <strong>{result.winner}</strong>
        :passed_on => <em>"Unclaimed, passed on"</em>
        :unawarded => <em>"Unclaimed, not awarded"</em>
      }
      <span class="prizes" class.muted={result.outcome is not :undecided}>
        {locale.list(result.prizes)}
      </span>
    </div>
    if game.play?.sheet is some(sheet) and sheet.score_after(result.quarter) is some(score) {
      <span class="number">{score.text()}</span>
    }
  </li>
}
