// What the prize desk says of a win's mail.
import server/members { Members }
import ./mail_record { obstacle }
import ./payouts { Win }
import ./state { Obstacle, State }

pub type MailStatus =
  | sent(at: Moment, is_confirmed: Bool)
  | waiting
  | wont_go(Obstacle)
  | older_game

// A mail that's still to come is judged by how things stand now.
pub fn of_win(db: State, everyone: Members, win: Win, has_settings: Bool) -> MailStatus {
  mailing = db.mailings.get((win.winner_id, win.game_id)) else return :older_game
  if mailing.last_mailed is some(mailed) and mailed.wins.has(win) {
    return :sent(mailed.at, mailed.is_confirmed)
  }

  if mailing.stage is :dropped(reason) { return :wont_go(reason) }
  if obstacle(db, everyone, win.winner_id) is some(reason) { return :wont_go(reason) }
  if has_settings { :waiting } else { :wont_go(:no_settings) }
}
