// Sends the mail that players are owed about their games.
import smtp
import server/jobs { Queue }
import server/mail
import ./account
import ./mail_settings { Mailer }
import ./mailings { Errand, Errands, Fate }
import ./state { database }

// Each person's mail about a game is paced by itself, so one that's stuck holds up nobody else's.
// It goes one at a time, so that a correction can't pass the mail that it corrects.
const options = jobs.Options {
  waits: jobs.doubling(1s, 30s),
  give_up: :not_ever,
  max_concurrent_per_owner: 1,
}

// This and `send_queued` run until the server stops.
pub fn queue_settled_wins() {
  jobs.when_due(database, db => db.mailings.times(it => it.wait_ends), mailings.end_wait)
}

pub fn send_queued() {
  Errands {}.run(database, :peer_per_owner, job => send(job.value), mailings.finish, options)
}

fn read_settings() -> (Mailer, Href)? {
  if mail_settings.has_no_settings() { return none }
  (mail_settings.mailer(), mail_settings.site_url()) catch _ { return none }
}

// Fails if it should be tried again.
fn send(errand: Errand) -> Fate {
  letter = mailings.letter(database.state(), errand) else return :no_news
  obstacle = mailings.obstacle(database.state(), database.members(), errand.user_id)
  if obstacle is some(reason) { return :dropped(reason) }
  (mailer, site_url) = read_settings() else return :dropped(:no_settings)
  address = smtp.Address.parse_international(account.email_of(errand.user_id)) else return :dropped(:rejected)
  email = smtp.Mail {
    sender: smtp.Mailbox { name: "Trade Counter Squares", address: mailer.sender },
    to: [smtp.Mailbox { name: "", address }],
    subject: letter.subject(),
    text: letter.body(site_url),
  }

  // A relay that has had the whole mail isn't given it again, even if it never answered.
  match mail.try_send_smtp(mailer.relay, "", email) {
    :done(_) => :sent(letter.news, Clock.now(), true)
    :outcome_unknown(_) => :sent(letter.news, Clock.now(), false)
    :give_up(_, _) => :dropped(:rejected)
    :retry(trouble) | :busy(trouble) => fail trouble
  }
}
