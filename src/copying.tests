import calls
import tasks
import server/scenarios { TestClient, anonymous, checkpoint, kill, start, wait }
import ./board
import ./main { play }
import ./people
import ./helpers/accounts { id_of, invited, listed_id, new_customer, signed_in }
import ./helpers/calendar { on_sunday, sunday, wait_until }
import ./helpers/grids { claim_all, draw_of, edit_game, later_game, lock_grid, new_game, owners }
import ./helpers/mailbox { mails_to }
import ./helpers/scores { correct_to, finish_quarter }

with scenarios

// Week 1 is finished. In it Ann has 1 and 12, Bo has 2, Cy has 3 and Di has 100. Cy hasn't accepted
// his invitation, Ed has no square, and Sam is staff. Week 2 is empty, and a week later.
pub data Weeks {
  first: Text,
  second: Text,
  manager: TestClient,
  sam: TestClient,
  ann: TestClient,
  ed: TestClient,
}

pub fn two_weeks() -> Weeks {
  (manager, (sam, _)) = (signed_in("manager"), invited("sam", :staff))
  (ann, bo, di, ed) =
    (new_customer("ann"), new_customer("bo"), new_customer("di"), new_customer("ed"))
  sam.send(Server.people.invite("cy", "cy@example.com", :customer))
  first = later_game(manager, "Week 1", 0)
  claim_all(ann, first, [12, 1])
  claim_all(bo, first, [2])
  sam.send(Server.squares.claim_for(first, 3, listed_id(sam, "cy")))
  claim_all(di, first, [100])
  lock_grid(manager, first)
  drawn = draw_of(sam, first) else never
  correct_to(sam, first, [(drawn.away[0], drawn.home[0])])
  for _ in 0..4 { finish_quarter(sam, first) }
  wait(11m, jumps: 11)  // By then, Ann has been mailed that she won.
  Weeks { first, second: later_game(manager, "Week 2", 7), manager, sam, ann, ed }
}

fn Weeks.call(self) -> calls.ExportCall<Report> { Server.copying.copy_squares(@second, @first) }

// Gives how many were added, and a line for each that was left out.
fn Weeks.copy_over(self) -> (Int, List<Text>) {
  report = @manager.send(@call())
  (report.added, report.left_out.map(describe))
}

fn describe(left: LeftOut) -> Text {
  why: Text = match left.reason {
    :taken_by(other) => "{other.name} has it"
    :disabled => "disabled"
    :now_staff => "staff"
    :allowance_reached => "allowance"
  }

  "{left.square} for {left.person.name}: {why}"
}

pub fn Weeks.grid(self) -> List<Text> { owners(@manager, @second) }

pub fn Weeks.set_disabled(self, name: Str, is_disabled: Bool) {
  @manager.send(Server.people.set_disabled(listed_id(@manager, name), is_disabled))
}

pub const usual_squares: List<Text> = ["1 ann", "2 bo", "3 cy", "12 ann", "100 di"]

test "a copy gives everyone their squares, mails nobody, and leaves the other game as it was" {
  play(() => {
    weeks = two_weeks()
    (board_before, log_before, desk_before, since) = (
      weeks.sam.send(Server.board.show(weeks.first)),
      weeks.sam.send(Server.board.log(weeks.first, none)),
      weeks.sam.send(Server.prizes.desk()),
      checkpoint(),
    )
    expect weeks.copy_over() == (5, [])
    expect weeks.grid() == usual_squares
    expect weeks.ann.send(Server.board.show(weeks.second)).play is none

    wait(20m, jumps: 10)
    expect since.outgoing_calls("MAIL").is_empty()
    expect weeks.sam.send(Server.board.show(weeks.first)) == board_before
    expect weeks.sam.send(Server.board.log(weeks.first, none)) == log_before
    expect weeks.sam.send(Server.prizes.desk()) == desk_before and desk_before.size == 4
  })
}

test "a square that someone else has stays theirs, and one's own isn't counted" {
  play(() => {
    weeks = two_weeks()
    claim_all(weeks.ann, weeks.second, [1])
    claim_all(weeks.ed, weeks.second, [2, 50])
    expect weeks.copy_over() == (3, ["2 for bo: ed has it"])
    expect weeks.grid() == ["1 ann", "2 ed", "3 cy", "12 ann", "50 ed", "100 di"]
  })
}

test "someone who is disabled is left out, and a later copy adds only what's missing" {
  play(() => {
    weeks = two_weeks()
    weeks.set_disabled("di", true)
    expect weeks.copy_over() == (4, ["100 for di: disabled"])
    expect weeks.grid() == usual_squares[..4]
    weeks.set_disabled("di", false)
    expect weeks.copy_over() == (1, [])
    expect weeks.copy_over() == (0, [])
    weeks.set_disabled("di", true)
    expect weeks.copy_over() == (0, []) and weeks.grid() == usual_squares
  })
}

test "a copy stops at the allowance, lowest number first, and counts what they already have" {
  play(() => {
    weeks = two_weeks()
    claim_all(weeks.ann, weeks.second, [98, 99])
    expect weeks.copy_over() == (4, ["12 for ann: allowance"])
    edit_game(weeks.manager, weeks.second, details => details.allowance = 1)
    expect weeks.copy_over() == (0, ["12 for ann: allowance"])
    edit_game(weeks.manager, weeks.second, details => details.allowance = 4)
    expect weeks.copy_over() == (1, [])
  })
}

test "someone who has joined the staff is left out, even the manager who makes the copy" {
  play(() => {
    weeks = two_weeks()
    weeks.manager.send(Server.people.set_role(id_of(weeks.ann), :manager))
    weeks.manager.send(Server.people.set_role(listed_id(weeks.sam, "bo"), :staff))
    expect Weeks { ..weeks, manager: each(copy weeks.manager, copy weeks.ann) }.copy_over()
      == (2, ["1 for ann: staff", "2 for bo: staff", "12 for ann: staff"])
    expect weeks.grid() == ["3 cy", "100 di"]
  })
}

test "a copied square can be given back, and the lock mails whoever has it then" {
  play(() => {
    weeks = two_weeks()
    _ = weeks.copy_over()
    weeks.ann.send(Server.squares.free(weeks.second, 12, id_of(weeks.ann)))
    claim_all(weeks.ed, weeks.second, [12])
    expect owners(weeks.ann, weeks.first) == usual_squares

    kill()
    start([])
    since = checkpoint()
    lock_grid(weeks.manager, weeks.second)
    wait(1m)
    drawn = draw_of(weeks.ann, weeks.second) else never
    for (name, square) in [("ann", 1), ("bo", 2), ("cy", 3), ("di", 100), ("ed", 12)] {
      [mail] = mails_to(name, since) else never
      (away, home) = (drawn.away[(square - 1) / 10], drawn.home[(square - 1) % 10])
      expect mail.header("subject").contains("Week 2")
      expect mail.body.lines().filter(line => line.starts_with("Square "))
        == ["Square {square}: Packers {away}, Bears {home}"]
    }
  })
}

test "only a manager can copy" {
  play(() => {
    weeks = two_weeks()
    for other in [copy weeks.sam, copy weeks.ann] {
      expect other.send(weeks.call()) fails e and e.kind is :forbidden
    }

    expect anonymous().send(weeks.call()) fails e and e.kind is :signed_out
    expect weeks.grid().is_empty()
  })
}

test "a game can't be copied from itself, or from one that's empty or gone" {
  play(() => {
    weeks = two_weeks()
    claim_all(weeks.ed, weeks.second, [7])
    for (source, why) in [
      (copy weeks.second, "another game"),
      (new_game(weeks.manager), "Nobody has a square"),
      (Text("no such game"), "That game is gone"),
    ] {
      expect Weeks { ..weeks, first: source }.copy_over() fails e and e.message.contains(why)
    }

    expect weeks.grid() == ["7 ed"]
  })
}

test "nothing is copied into a game that's locked or has closed" {
  on_sunday("17:00", manager => {
    weeks = two_weeks()
    edit_game(manager, weeks.second, details => details.closing_time = sunday("17:15"))
    if each(true, false) {
      claim_all(weeks.ed, weeks.second, [7])
      lock_grid(manager, weeks.second)
    } else {
      wait_until(sunday("17:15"))
    }

    before = weeks.grid()
    expect weeks.copy_over() fails e and e.message.contains("Claims have closed")
    expect weeks.grid() == before
  })
}

test "two managers copy as a customer claims, and each is told just what their copy did" {
  play(() => {
    (weeks, (other, _)) = (two_weeks(), invited("max", :manager))
    managers = [copy weeks.manager, other]
    simulate(only: [], () => {
      reports = tasks
        .map_index(3, i => {
          if i < 2 { return some(managers[i].send(weeks.call())) }
          _ = weeks.ed.post_call(Server.squares.claim_own(weeks.second, 2))
          none
        })
        .filter_map(report => report)

      (added, left_out, holder): (Int, List<Text>, Text) = if weeks.grid().has("2 ed") {
        (4, ["2 for bo: ed has it"], "ed")
      } else {
        (5, [], "bo")
      }

      expect reports.map(report => report.added).sorted() == [0, added]
      expect reports.all(report => report.left_out.map(describe) == left_out)
      expect weeks.grid() == ["1 ann", "2 {holder}", "3 cy", "12 ann", "100 di"]
    })
  })
}

test "a crash leaves all of a copy or none, and a retry is told what the first try did" {
  set_time_limit(2m)
  play(() => {
    weeks = two_weeks()
    weeks.set_disabled("di", true)
    retrying = Weeks {
      ..weeks,
      manager: weeks.manager.with_header("idempotency-key", "first-copy"),
    }

    _ = simulate(() => retrying.manager.post_call(weeks.call()))
    expect weeks.grid().is_empty() or weeks.grid() == usual_squares[..4]
    expect retrying.copy_over() == (4, ["100 for di: disabled"])
    expect weeks.grid() == usual_squares[..4]
  })
}
