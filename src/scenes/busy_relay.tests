// A grid's digits, through a relay that limits its connections, stops answering or refuses some.
import net
import streams
import tasks
import server/scenarios { start, wait }
import ../../share/grid { Square }
import ../main { play }
import ../people
import ../squares
import ../helpers/accounts { new_customer, signed_in }
import ../helpers/grids { claim_all, lock_grid, new_game }
import ../helpers/shop { new_shop }

type FakeRelay {
  open: Int = 0,
  connections: Int = 0,
  recipients: List<Text> = [],
  refusals: Map<Text, Text> = Map(),  // by address
}

shared port Relay = FakeRelay {
  admit,
  leave,
  accept,
  connection_count,
  mailed,
  refuse,
  relent,
  refusal_of,
}

fn FakeRelay.admit(edit self, limit: Int) -> Bool {
  @connections += 1
  if @open >= limit { return false }
  @open += 1
  true
}

fn FakeRelay.leave(edit self) { @open -= 1 }
fn FakeRelay.accept(edit self, address: Text) { @recipients.push(address) }
fn FakeRelay.refuse(edit self, address: Text, reply: Text) { @refusals[address] = reply }
fn FakeRelay.relent(edit self) { @refusals = Map() }
fn FakeRelay.refusal_of(self, address: Text) -> Text? { @refusals.get(address) }
fn FakeRelay.connection_count(self) -> Int { @connections }
fn FakeRelay.mailed(self) -> List<Text> { @recipients.sorted() }

with scenarios, Relay = FakeRelay {}

// It takes 0.3 s over each mail, and says no more once it's given an address that's `stuck`.
fn serve(limit: Int, stuck: [Text], refusal: Str) {
  listener = net.listen("127.0.0.1", 2525) catch _ { never }
  tasks.workers(
    () => listener.next_client(),
    client => {
      if not Relay.admit(limit) {
        client.add(refusal) catch _ {}
        return
      }

      converse(client, stuck) catch _ {}
      Relay.leave()
    },
  )
}

fn converse(client: net.Conn, stuck: [Text]) {
  var lines = streams.LineReader.new(1000), address = ""
  client.add("220 hello\r\n")
  while client.next_line(edit lines) {
    line = lines.line().utf8_lossy()
    if line.strip_prefix("RCPT TO:<") is some(rest) { address = rest.cut('>').0 }
    if stuck.has(address) { continue }
    if line.starts_with("RCPT") and Relay.refusal_of(address) is some(reply) {
      client.add("{reply}\r\n")
      continue
    }

    if line.trim() == "DATA" {
      client.add("354 go ahead\r\n")
      while lines.line().trim() != ".".bytes {
        if not client.next_line(edit lines) { return }
      }

      _ = tasks.sleep(300ms)
      Relay.accept(address)
    }

    client.add(if line.trim() == "QUIT" { "221 bye\r\n" } else { "250 ok\r\n" })
  }
}

const too_many = "421 4.7.0 Error: too many connections\r\n"

fn address_of(square: Int) -> Text { "p{square.zero_pad(3)}@example.com" }

// Locks a grid with 100 holders. All but those who have the `stuck` squares have to have had their
// mail within a minute, and not get it again.
fn expect_digits_in_time(limit: Int, stuck: [Int] = [], refusal: Str = too_many) {
  play(() => {
    manager = signed_in("manager")
    id = new_game(manager)
    for square in 1..=100 {
      manager.send(Server.people.invite("Pat", address_of(square), :customer))
    }

    for i, customer in manager.send(Server.people.customers()).sorted_by(it => copy it.email) {
      manager.send(Server.squares.claim_for(id, Square(i + 1), customer.id))
    }

    wait(10s)
    start(["SMTP=127.0.0.1:2525"])
    due = List.filled_by(100, i => i + 1).filter(it => not stuck.has(it)).map(address_of)
    tasks.cancel_when(
      () => {
        lock_grid(manager, id)
        for _ in 0..2 {
          wait(1m)
          expect Relay.mailed().size == due.size
          expect Relay.mailed() == due
        }
      },
      () => serve(limit, stuck.map(address_of), refusal),
    )
  })
}

test "a hundred holders have their digits within a minute, through three connections" {
  set_time_limit(2m)
  expect_digits_in_time(limit: 3)
}

test "ten addresses at which the relay stops answering hold up none of the other ninety" {
  set_time_limit(2m)
  expect_digits_in_time(limit: 1000, stuck: [1, 2, 3, 4, 5, 6, 7, 8, 9, 10])
}

test "while the relay has room for one mail, all but the stuck go in time and in few tries" {
  set_time_limit(5m)
  (limit, stuck_count) =
    each((1, 0), (2, 0), (2, 1), (3, 2), (5, 1), (10, 0), (11, 10), (50, 10), (99, 0))

  // Some relays just hang up.
  refusal: Text = each(too_many, "")
  expect_digits_in_time(
    limit,
    stuck: List.filled_by(stuck_count, i => 10 * i + 1),
    refusal: refusal,
  )
  expect Relay.connection_count() <= 500
}

test "a mailbox that's full for good loses its digits, and one that's full for now gets them later" {
  play(() => {
    shop = new_shop()
    for i, customer in [copy shop.ann, copy shop.bo, new_customer("cy")] {
      claim_all(customer, shop.game_id, [Square(i + 1)])
    }

    start(["SMTP=127.0.0.1:2525"])
    Relay.refuse("ann@example.com", "552 5.2.2 mailbox full")
    Relay.refuse("bo@example.com", "452 4.2.2 mailbox full")
    tasks.cancel_when(
      () => {
        shop.lock()
        wait(10s)
        expect Relay.mailed() == ["cy@example.com"]
        Relay.relent()
        wait(1m)
        expect Relay.mailed() == ["bo@example.com", "cy@example.com"]
      },
      () => serve(limit: 100, stuck: [], refusal: too_many),
    )
  })
}
