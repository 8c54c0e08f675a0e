// One try at handing a mail to the relay, and taking turns at the relay's connections.
import error { Error, Verdict }
import smtp
import tasks
import server/mail

// Why the relay didn't take a mail. Only `rejected` is for good.
pub type Setback = rejected | no_room(Error) | other(Error)

// A mail is released when we agree to send the line that completes it. If it's taken but isn't
// confirmed, the relay had the whole mail and never answered.
pub type Attempt =
  | taken(released_at: Moment, is_confirmed: Bool)
  | not_taken(setback: Setback, was_released: Bool)

// It's woken each time that a mail has finished with a connection to the relay.
const has_room = tasks.Notify.new()

// Calls `release` just before that last line. It returns the time, or none to hold the mail back.
pub fn offer(
  relay: mail.Relay,
  take email: smtp.Mail,
  release: fn() -> Moment? fails Error,
) -> Attempt {
  var released_at: Moment? = none
  verdict = mail.try_send_smtp_if(relay, "", email, () => {
    released_at = release()
    released_at is not none
  })

  attempt = judge(verdict, released_at)
  if attempt is not :not_taken(:no_room(_), _) { has_room.wake_one() }
  attempt
}

fn judge(take verdict: Verdict<Text>, released_at: Moment?) -> Attempt {
  was_released = released_at is not none
  match (verdict, released_at) {
    (:done(_), some(at)) => :taken(at, true)
    (:done(_), none) => panic("a mail goes only once it's released")

    // The relay stopped answering. If it had the whole mail by then, it isn't given it again.
    (:outcome_unknown(_), some(at)) => :taken(at, false)
    (:outcome_unknown(trouble), none) => :not_taken(:other(trouble), false)

    (:give_up(_, _), _) => :not_taken(:rejected, was_released)
    (:busy(trouble), _) => :not_taken(:no_room(trouble), was_released)
    (:retry(trouble), _) => :not_taken(:other(trouble), was_released)
  }
}

// A mail that the relay has turned away takes over the next connection that another finishes with.
// Returns false if none comes, as when the relay is down. The limit is random, so that mails which
// were turned away together don't all come back together.
pub fn waits_for_room() -> Bool {
  has_room.wait(Duration.from_ms(Random.below(10_000))) is :woke
}
