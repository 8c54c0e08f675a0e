import calls
import tasks
import server/scenarios { anonymous, checkpoint, kill, start, wait }
import ./board
import ./main { play }
import ./people
import ./prizes
import ./helpers/accounts { id_of, invited, listed_id, set_disabled, signed_in }
import ./helpers/calendar { on_sunday, sunday, wait_until }
import ./helpers/grids { claim_all, edit_game, new_game, owners }
import ./helpers/mailbox { mails_to }
import ./helpers/regulars { two_weeks, usual_squares }
import ./helpers/shop { Shop }

with scenarios

fn Shop.copy_call(self, source_id: Str) -> calls.ExportCall<Report> {
  Server.copying.copy_squares(@game_id, source_id)
}

// Gives how many were added, and a line for each that was left out.
fn Shop.copy_from(self, source_id: Str) -> (Int, List<Text>) {
  report = @manager.send(@copy_call(source_id))
  (report.added, report.left_out.map(describe))
}

fn describe(left: LeftOut) -> Text {
  why: Text = match left.reason {
    :taken_by(other) => "{other.name} has it"
    :disabled => "disabled"
    :now_staff => "staff"
    :allowance_reached => "allowance"
  }

  "{left.square} for {left.person.name}: {why}"
}

test "a copy gives everyone their squares, mails nobody, and leaves the other game as it was" {
  play(() => {
    (shop, week_1) = two_weeks()
    (board_before, log_before, desk_before, since) = (
      shop.sam.send(Server.board.show(week_1)),
      shop.sam.send(Server.board.log(week_1, none)),
      shop.sam.send(Server.prizes.desk()),
      checkpoint(),
    )
    expect shop.copy_from(week_1) == (5, [])
    expect shop.owners() == usual_squares
    expect shop.ann.send(Server.board.show(shop.game_id)).play is none

    wait(20m, jumps: 10)
    expect since.outgoing_calls("MAIL").is_empty()
    expect shop.sam.send(Server.board.show(week_1)) == board_before
    expect shop.sam.send(Server.board.log(week_1, none)) == log_before
    expect shop.sam.send(Server.prizes.desk()) == desk_before and desk_before.size == 4
  })
}

test "a square that someone else has stays theirs, and one's own isn't counted" {
  play(() => {
    (shop, week_1) = two_weeks()
    claim_all(shop.ann, shop.game_id, [1])
    claim_all(signed_in("ed"), shop.game_id, [2, 50])
    expect shop.copy_from(week_1) == (3, ["2 for bo: ed has it"])
    expect shop.owners() == ["1 ann", "2 ed", "3 cy", "12 ann", "50 ed", "100 di"]
  })
}

test "someone who is disabled is left out, and a later copy adds only what's missing" {
  play(() => {
    (shop, week_1) = two_weeks()
    set_disabled(shop.manager, "di", true)
    expect shop.copy_from(week_1) == (4, ["100 for di: disabled"])
    expect shop.owners() == usual_squares[..4]
    set_disabled(shop.manager, "di", false)
    expect shop.copy_from(week_1) == (1, [])
    expect shop.copy_from(week_1) == (0, [])
    set_disabled(shop.manager, "di", true)
    expect shop.copy_from(week_1) == (0, []) and shop.owners() == usual_squares
  })
}

test "a copy stops at the allowance, lowest number first, and counts what they already have" {
  play(() => {
    (shop, week_1) = two_weeks()
    claim_all(shop.ann, shop.game_id, [98, 99])
    expect shop.copy_from(week_1) == (4, ["12 for ann: allowance"])
    edit_game(shop.manager, shop.game_id, details => details.allowance = 1)
    expect shop.copy_from(week_1) == (0, ["12 for ann: allowance"])
    edit_game(shop.manager, shop.game_id, details => details.allowance = 4)
    expect shop.copy_from(week_1) == (1, [])
  })
}

test "someone who has joined the staff is left out, even the manager who makes the copy" {
  play(() => {
    (shop, week_1) = two_weeks()
    shop.manager.send(Server.people.set_role(id_of(shop.ann), :manager))
    shop.manager.send(Server.people.set_role(listed_id(shop.sam, "bo"), :staff))
    expect Shop { ..shop, manager: each(copy shop.manager, copy shop.ann) }.copy_from(week_1)
      == (2, ["1 for ann: staff", "2 for bo: staff", "12 for ann: staff"])
    expect shop.owners() == ["3 cy", "100 di"]
  })
}

test "a copied square can be given back, and the lock mails whoever has it then" {
  play(() => {
    (shop, week_1) = two_weeks()
    _ = shop.copy_from(week_1)
    shop.ann.send(Server.squares.free(shop.game_id, 12, id_of(shop.ann)))
    claim_all(signed_in("ed"), shop.game_id, [12])
    expect owners(shop.ann, week_1) == usual_squares

    kill()
    start([])
    since = checkpoint()
    shop.lock()
    wait(1m)
    drawn = shop.draw()
    for (name, square) in [("ann", 1), ("bo", 2), ("cy", 3), ("di", 100), ("ed", 12)] {
      [mail] = mails_to(name, since) else never
      (away, home) = (drawn.away[(square - 1) / 10], drawn.home[(square - 1) % 10])
      expect mail.header("subject").contains("Week 2")
      expect mail.body.lines().filter(line => line.starts_with("Square "))
        == ["Square {square}: Packers {away}, Bears {home}"]
    }
  })
}

test "only a manager can copy" {
  play(() => {
    (shop, week_1) = two_weeks()
    for other in [copy shop.sam, copy shop.ann] {
      expect other.send(shop.copy_call(week_1)) fails e and e.kind is :forbidden
    }

    expect anonymous().send(shop.copy_call(week_1)) fails e and e.kind is :signed_out
    expect shop.owners().is_empty()
  })
}

test "a game can't be copied from itself, or from one that's empty or gone" {
  play(() => {
    (shop, _) = two_weeks()
    claim_all(signed_in("ed"), shop.game_id, [7])
    for (source, why) in [
      (copy shop.game_id, "another game"),
      (new_game(shop.manager), "Nobody has a square"),
      (Text("no such game"), "That game is gone"),
    ] {
      expect shop.copy_from(source) fails e and e.message.contains(why)
    }

    expect shop.owners() == ["7 ed"]
  })
}

test "nothing is copied into a game that's locked or has closed" {
  on_sunday("17:00", manager => {
    (shop, week_1) = two_weeks()
    edit_game(manager, shop.game_id, details => details.closing_time = sunday("17:15"))
    if each(true, false) {
      claim_all(signed_in("ed"), shop.game_id, [7])
      shop.lock()
    } else {
      wait_until(sunday("17:15"))
    }

    before = shop.owners()
    expect shop.copy_from(week_1) fails e and e.message.contains("Claims have closed")
    expect shop.owners() == before
  })
}

test "two managers copy as a customer claims, and each is told just what their copy did" {
  play(() => {
    (shop, week_1) = two_weeks()
    (other, ed) = (invited("max", :manager).0, signed_in("ed"))
    managers = [copy shop.manager, other]
    simulate(only: [], () => {
      reports = tasks
        .map_index(3, i => {
          if i < 2 { return some(managers[i].send(shop.copy_call(week_1))) }
          _ = ed.post_call(Server.squares.claim_own(shop.game_id, 2))
          none
        })
        .filter_map(report => report)

      (added, left_out, owner): (Int, List<Text>, Text) = if shop.owners().has("2 ed") {
        (4, ["2 for bo: ed has it"], "ed")
      } else {
        (5, [], "bo")
      }

      expect reports.map(report => report.added).sorted() == [0, added]
      expect reports.all(report => report.left_out.map(describe) == left_out)
      expect shop.owners() == ["1 ann", "2 {owner}", "3 cy", "12 ann", "100 di"]
    })
  })
}

test "a crash leaves all of a copy or none, and a retry is told what the first try did" {
  set_time_limit(2m)
  play(() => {
    (shop, week_1) = two_weeks()
    set_disabled(shop.manager, "di", true)
    retrying = Shop { ..shop, manager: shop.manager.with_header("idempotency-key", "first-copy") }

    _ = simulate(() => retrying.manager.post_call(shop.copy_call(week_1)))
    expect shop.owners().is_empty() or shop.owners() == usual_squares[..4]
    expect retrying.copy_from(week_1) == (4, ["100 for di: disabled"])
    expect shop.owners() == usual_squares[..4]
  })
}
