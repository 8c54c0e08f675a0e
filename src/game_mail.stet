// Sends the mail that players are owed about their games.
import smtp
import server/jobs { Queue }
import server/mail
import ./account
import ./mail_settings { Mailer }
import ./mailings { Errand, Errands }
import ./state { database }

// Each person's mail about a game is paced by itself, so one that's stuck holds up nobody else's.
// It goes one at a time, so that a correction can't pass the mail that it corrects.
const options = jobs.Options {
  waits: jobs.doubling(1s, 30s),
  give_up: :not_ever,
  max_concurrent_per_owner: 1,
}

// Runs until the server stops.
pub fn send_queued() {
  Errands {}.run(
    database,
    :peer_per_owner,
    job => send(job.value),
    (db, _, errand, _) => mailings.finish(edit db, errand),
    options,
  )
}

fn read_settings() -> (Mailer, Href)? {
  if mail_settings.has_no_settings() { return none }
  (mail_settings.mailer(), mail_settings.site_url()) catch _ { return none }
}

// Fails if it should be tried again.
fn send(errand: Errand) {
  letter = mailings.letter(database.state(), errand) else return
  if mailings.obstacle(database.state(), database.members(), errand.user_id) is not none { return }
  (mailer, site_url) = read_settings() else return
  address = smtp.Address.parse_international(account.email_of(errand.user_id)) else return
  email = smtp.Mail {
    sender: smtp.Mailbox { name: "Trade Counter Squares", address: mailer.sender },
    to: [smtp.Mailbox { name: "", address }],
    subject: letter.subject(),
    text: letter.body(site_url),
  }

  // A relay that has had the whole mail isn't given it again, even if it never answered.
  match mail.try_send_smtp(mailer.relay, "", email) {
    :done(_) | :outcome_unknown(_) | :give_up(_, _) => {}
    :retry(trouble) | :busy(trouble) => fail trouble
  }
}
