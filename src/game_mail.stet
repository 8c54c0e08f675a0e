// Sends the mail that players are owed about their games.
import smtp
import tasks
import server/jobs { Queue }
import server/mail
import server/rules
import ./account
import ./letters { Letter }
import ./mail_news
import ./mail_record { Fate }
import ./mail_settings { Mailer }
import ./mailings { Errand, Errands }
import ./state { database }

// Each person's mail about a game is paced by itself, so one that's stuck holds up nobody else's.
// It goes one at a time, so that a correction can't pass the mail that it corrects.
const options = jobs.Options {
  waits: jobs.doubling(1s, 30s),
  give_up: :not_ever,
  max_concurrent_per_owner: 1,
}

// It's woken each time that a mail has finished with a connection to the relay.
const relay_has_room = tasks.Notify.new()

// This and `send_queued` run until the server stops.
pub fn queue_settled_wins() {
  jobs.when_due(database, db => db.mailings.times(it => it.wait_ends), mailings.end_wait)
}

pub fn send_queued() {
  Errands {}.run(database, :peer_per_owner, run_errand, mail_record.finish, options)
}

fn run_errand(job: jobs.Job<Errand>) -> Fate {
  fate = send(job.value)

  // The queue saves nothing for a job that a shutdown has canceled, which would repeat the mail.
  if tasks.is_canceled() {
    tasks.uncanceled(1s, () => {
      database.change(
        rules.no_caller(),
        (db, tx) => mail_record.finish(edit db, edit tx, job.value, fate),
      )
    })
  }

  fate
}

pub fn has_settings() -> Bool { read_settings() is not none }

fn read_settings() -> (Mailer, Href)? {
  if mail_settings.has_no_settings() { return none }
  (mail_settings.mailer(), mail_settings.site_url()) catch _ { return none }
}

// Fails if it should be tried again.
fn send(errand: Errand) -> Fate {
  letter = mail_news.letter(database.state(), errand) else return :no_news
  obstacle = mail_record.obstacle(database.state(), database.members(), errand.user_id)
  if obstacle is some(reason) { return :dropped(reason) }
  (mailer, site_url) = read_settings() else return :dropped(:no_settings)
  address = smtp.Address.parse_international(account.email_of(errand.user_id))
    else return :dropped(:rejected)
  email = smtp.Mail {
    sender: smtp.Mailbox { name: "Trade Counter Squares", address: mailer.sender },
    to: [smtp.Mailbox { name: "", address }],
    subject: letter.subject(),
    text: letter.body(site_url),
  }

  deliver(mailer.relay, errand, letter, email)
}

fn deliver(relay: mail.Relay, errand: Errand, letter: Letter, take email: smtp.Mail) -> Fate {
  // A relay may be slow to start, so the letter is checked again at the last moment.
  var released_at: Moment? = none
  verdict = mail.try_send_smtp_if(relay, "", email, () => {
    released_at = database.change(rules.no_caller(), (db, tx) => {
      if mail_record.release(edit db, tx, errand, letter) { some(tx.now) } else { none }
    })

    released_at is not none
  })

  if verdict is not :busy(_) { relay_has_room.wake_one() }
  if released_at is some(at) {
    // A relay that has had the whole mail isn't given it again, even if it never answered.
    if verdict is :done(_) | :outcome_unknown(_) {
      return :sent(letter.news, at, verdict is :done(_))
    }

    database.change(rules.no_caller(), (db, _) => mail_record.undo_release(edit db, errand))
  }

  match verdict {
    :give_up(_, _) => :dropped(:rejected)
    :busy(trouble) => fail if waits_for_room() { jobs.again_in(0s) } else { trouble }
    :retry(trouble) | :outcome_unknown(trouble) => fail trouble
    :done(_) => panic("a mail goes only once it's released")
  }
}

// A mail that the relay has turned away takes over the next connection that another finishes with.
// Returns false if none comes, as when the relay is down. The limit is random, so that mails which
// were turned away together don't all come back together.
fn waits_for_room() -> Bool {
  relay_has_room.wait(Duration.from_ms(Random.below(10_000))) is :woke
}
