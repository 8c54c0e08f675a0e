// A scene's clock. The sample game is on a Sunday, and a scene starts on the Monday before it.
import time
import server/scenarios { TestClient, checkpoint, move_clock, wait }
import ../main { play }
import ./accounts { signed_in }

// A time on the sample game's day, such as "17:30".
pub fn sunday(clock: Str) -> Moment { time.parse("2027-03-07T{clock}:00Z") else never }

// A time on the day after it.
pub fn monday(clock: Str) -> Moment { sunday(clock) + 24h }

pub fn server_time() -> Moment { Moment.checked_from_ms(checkpoint().at) else never }

pub fn wait_until(moment: Moment) { wait(moment - server_time()) }

// Runs a scene from that time, and gives it the manager.
pub fn on_sunday(clock: Str, scene: fn(TestClient)) {
  play(() => {
    move_clock(sunday(clock) - server_time())
    scene(signed_in("manager"))
  })
}

// Moves the clock to that time on Monday, and gives the server a few seconds to do what's due.
pub fn skip_to(clock: Str, seconds: Int = 0) {
  move_clock(monday(clock) + 1s * seconds - server_time())
  wait(3s)
}
