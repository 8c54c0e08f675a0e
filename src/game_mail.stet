// Sends the mail that players are owed about their games.
import smtp
import tasks
import server/jobs { Queue }
import server/mail
import server/rules
import ./account
import ./letters { Letter }
import ./mail_news
import ./mail_record { Fate }
import ./mail_relay { Setback }
import ./mail_settings
import ./mailings { Errand, Errands }
import ./state { database }

// Each person's mail about a game is paced by itself, so one that's stuck holds up nobody else's.
// It goes one at a time, so that a correction can't pass the mail that it corrects.
const options = jobs.Options {
  waits: jobs.doubling(1s, 30s),
  give_up: :not_ever,
  max_concurrent_per_owner: 1,
}

// This and `send_queued` run until the server stops.
pub fn queue_settled_wins() {
  jobs.when_due(database, db => db.mailings.times(it => it.wait_ends), mailings.end_wait)
}

pub fn send_queued() {
  Errands {}.run(database, :peer_per_owner, run_errand, mail_record.finish, options)
}

fn run_errand(job: jobs.Job<Errand>) -> Fate {
  fate = send(job.value)

  // The queue saves nothing for a job that a shutdown has canceled, which would repeat the mail.
  if tasks.is_canceled() {
    tasks.uncanceled(1s, () => {
      database.change(
        rules.no_caller(),
        (db, tx) => mail_record.finish(edit db, edit tx, job.value, fate),
      )
    })
  }

  fate
}

// Fails if it should be tried again.
fn send(errand: Errand) -> Fate {
  letter = mail_news.letter(database.state(), errand) else return :no_news
  obstacle = mail_record.obstacle(database.state(), database.members(), errand.user_id)
  if obstacle is some(reason) { return :dropped(reason) }
  mailer = mail_settings.for_games() else return :dropped(:no_settings)
  address = smtp.Address.parse_international(account.email_of(errand.user_id))
    else return :dropped(:rejected)
  email = smtp.Mail {
    sender: smtp.Mailbox { name: "Trade Counter Squares", address: mailer.sender },
    to: [smtp.Mailbox { name: "", address }],
    subject: letter.subject(),
    text: letter.body(mailer.site_url),
  }

  deliver(mailer.relay, errand, letter, email)
}

fn deliver(relay: mail.Relay, errand: Errand, letter: Letter, take email: smtp.Mail) -> Fate {
  match mail_relay.offer(relay, email, () => release(errand, letter)) {
    :taken(at, is_confirmed) => :sent(letter.news, at, is_confirmed)
    :not_taken(setback, was_released) => {
      if was_released { undo_release(errand) }
      drop_or_retry(setback)
    }
  }
}

// A relay may be slow to start, so the letter is checked again at the last moment. Returns when it
// was released, or none if it mustn't go.
fn release(errand: Errand, letter: Letter) -> Moment? {
  database.change(rules.no_caller(), (db, tx) => {
    if mail_record.release(edit db, tx, errand, letter) { some(tx.now) } else { none }
  })
}

fn undo_release(errand: Errand) {
  database.change(rules.no_caller(), (db, _) => mail_record.undo_release(edit db, errand))
}

// Fails if it should be tried again, which is at once if its turn at the relay has come.
fn drop_or_retry(setback: Setback) -> Fate {
  match setback {
    :rejected => :dropped(:rejected)
    :no_room(trouble) => fail if mail_relay.waits_for_room() { jobs.again_in(0s) } else { trouble }
    :other(trouble) => fail trouble
  }
}
