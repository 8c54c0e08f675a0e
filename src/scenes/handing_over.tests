// The question that the prize desk asks before it records a handover.
import calls { Seen }
import test_tabs { BrowserTab, css }
import server/scenarios { wait }
import ../../share/grid { Square }
import ../main { play }
import ../prizes
import ../prizes { DeskEntry }
import ../helpers/accounts { set_phone_call }
import ../helpers/calendar { on_sunday }
import ../helpers/handovers { desk_wins, hand_over_call }
import ../helpers/regulars { Holder, shop_with_four_winners }
import ../helpers/shop { Shop, anns_row, bos_row, shop_with_rows }

with scenarios, test_tabs

// Runs a scene with Sam at the prize desk.
fn at_the_desk(scene: fn(Shop, BrowserTab)) {
  on_sunday("17:00", _ => {
    shop = shop_with_four_winners()
    scene(shop, shop.sam.open_tab("/prize-desk"))
  })
}

const top_button = css("tbody tr:first-child button")
const accept = "Hand it over"

test "a double click asks once, and a click where the button was records nobody else's prize" {
  at_the_desk((shop, till) => {
    till.double_click(top_button)
    expect desk_wins(shop.sam, are_collected: true) == []
    expect till.texts(css("dialog h2, dialog p"))
      == ["Hand over Tape to ann?", "ann@example.com won Q1 of Packers at Bears on Mar 7, 2027."]
    till.click("Cancel")
    expect till.count(css("dialog")) == 0 and till.is_visible("4 wins are waiting to be collected.")

    till.click(top_button)
    till.click(accept)
    wait(600ms)
    till.click(top_button)
    expect desk_wins(shop.sam, are_collected: true) == ["Tape for ann"]
  })
}

test "confirming records the win that was asked about, unless a correction has moved it" {
  at_the_desk((shop, till) => {
    till.click("Hand over Wrench to bo")
    shop.manager.send(hand_over_call(shop.ann))
    wait(2s)
    till.click(accept)
    expect desk_wins(shop.sam, are_collected: true) == ["Tape for ann", "Wrench for bo"]
    expect till.is_visible("Wrench handed to bo.")

    till.click("Hand over Torch to di")
    shop.land_on([1, 2, 3, 1])
    wait(2s)
    till.click(accept)
    expect till.has_text(css("body"), "The score has been changed")
    expect desk_wins(shop.sam, are_collected: false) == ["Cutter for cy", "Torch for ann"]
  })
}

test "he's told if a colleague hands that win over, or it's taken away, while he's being asked" {
  at_the_desk((shop, till) => {
    till.click("Hand over Wrench to bo")
    is_handed_over = each(true, false)
    if is_handed_over {
      shop.manager.send(hand_over_call(shop.bo))
    } else {
      shop.land_on([1, 100, 3, 4])
    }

    wait(2s)
    before = shop.desk()
    till.click(accept)
    refusal = if is_handed_over {
      "Counter manager has already"
    } else {
      "The score has been changed"
    }

    expect till.has_text(css("body"), refusal) and shop.desk() == before
  })
}

test "a second press doesn't answer yes, however slow it is and however wide the screen" {
  at_the_desk((shop, till) => {
    for width in [320, 390, 640, 700, 1280] {
      till.resize(width, 800)
      button = till.bounding_box(top_button)
      till.press_in(top_button, "enter")
      yes = till.bounding_box(accept)
      expect yes.x + yes.width < button.x
      wait(600ms)
      till.press("enter")
    }

    expect desk_wins(shop.sam, are_collected: true) == []
  })
}

type Index = Int where 0 <= it <= 3

// What a colleague does, to the quarter that it gives.
type Meddling = nothing | hands_over(Index) | undoes(Index) | corrects(Index, Holder)

// Sam presses whichever button is in that place, and then answers. His desk may not have caught up
// with what was done before he answers.
data Turn { place: Index, before: Meddling, meanwhile: Meddling, has_caught_up: Bool, agrees: Bool }

fn Shop.desk(self) -> List<DeskEntry> { @manager.send(Server.prizes.desk()) }

// The server refuses some of these, which changes nothing.
fn Shop.meddle(self, edit squares: List<Square>, meddling: Meddling) {
  match meddling {
    :nothing => {}
    :hands_over(i) | :undoes(i) => {
      prize = @desk().first_where(it => it.prize.win.quarter == i + 1)?.prize else return
      _ = @manager.post_call(
        if meddling is :hands_over(_) {
          Server.prizes.hand_over(Seen.of(prize.win))
        } else {
          Server.prizes.undo_handover(prize.win, prize.receipt?.at else return)
        }
      )
    }
    :corrects(i, holder) => {
      var corrected = copy squares
      corrected[i] = holder.square
      @land_on(corrected) catch e {
        expect e.message.contains("has been handed to")
        return
      }

      squares = corrected
    }
  }
}

fn question_about(entry: DeskEntry) -> List<Text> {
  prize = entry.prize
  prizes = if prize.prizes.size > 2 {
    "{prize.prizes[..prize.prizes.size - 1].join(", ")}, and {prize.prizes.last() else never}"
  } else {
    prize.prizes.join(" and ")
  }

  [
    "Hand over {prizes} to {entry.winner}?",
    "{entry.email} won Q{prize.win.quarter} of Packers at Bears on Mar 7, 2027.",
  ]
}

test "whatever colleagues do, Sam records just what he reads and agrees to" (turns: [Turn; 4]) {
  set_time_limit(5m)
  at_the_desk((shop, till) => {
    var squares: List<Square> = [1, 2, 3, 4]
    for turn in turns {
      shop.meddle(edit squares, turn.before)
      wait(2s)
      (buttons, shown) = (till.count(css("tbody button")), shop.desk())
      if buttons == 0 { continue }
      till.click(css("tbody tr:nth-child({turn.place % buttons + 1}) button"))
      expect shop.desk() == shown
      question = till.texts(css("dialog h2, dialog p"))
      expect shown.count(it => question_about(it) == question) == 1

      if not turn.has_caught_up { till.set_network(:offline) }
      shop.meddle(edit squares, turn.meanwhile)
      wait(2s)
      waiting = shop.desk().filter(it => it.prize.receipt is none)
      till.click(if turn.agrees { accept } else { "Cancel" })
      till.set_network(:ok)
      wait(5s)

      left = waiting.filter(it => not turn.agrees or question_about(it) != question)
      expect shop.desk().filter(it => it.prize.receipt is none) == left
      is_told = ["already handed that over", "The score has been changed"].any(
        refusal => till.has_text(css("body"), refusal)
      )
      expect is_told == (turn.agrees and left == waiting)
    }
  })
}

test "a search by phone number leaves one row, whose button hands over that row's prize" {
  play(() => {
    shop = shop_with_rows()
    _ = shop.bo.send(set_phone_call(shop.bo, "555 0142"))
    shop.play_quarters([anns_row, anns_row, anns_row, bos_row])
    till = shop.sam.open_tab("/prize-desk")
    till.type(css("input[type=search]:not(.undone input)"), "0142")
    wait(1s)
    expect till.texts(css("tbody strong")) == ["bo"]
    till.click(top_button)
    expect till.texts(css("dialog h2")) == ["Hand over Torch to bo?"]
    till.click(accept)
    expect desk_wins(shop.sam, are_collected: true) == ["Torch for bo"]
    expect desk_wins(shop.sam, are_collected: false)
      == ["Tape for ann", "Wrench for ann", "Cutter for ann"]
  })
}
