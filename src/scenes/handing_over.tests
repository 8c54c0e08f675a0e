// The question that the prize desk asks before it records a handover.
import test_tabs { BrowserTab, css }
import server/scenarios { wait }
import ../main { on_sunday }
import ../prizes { hand_over_call }
import ./pool { Pool, finished_pool }

with scenarios, test_tabs

// Runs a scene with Sam at the prize desk.
fn at_the_desk(scene: fn(Pool, BrowserTab)) {
  on_sunday("17:00", manager => {
    pool = finished_pool(manager)
    scene(pool, pool.sam.open_tab("/prize-desk"))
  })
}

const top_button = css("tbody tr:first-child button")
const accept = "Hand it over"

test "a double click asks once, and a click where the button was records nobody else's prize" {
  at_the_desk((pool, till) => {
    till.double_click(top_button)
    expect pool.wins(are_collected: true) == []
    expect till.texts(css("dialog h2, dialog p"))
      == ["Hand over Tape to ann?", "ann@example.com won Q1 of Packers at Bears on Mar 7, 2027."]
    till.click("Cancel")
    expect till.count(css("dialog")) == 0 and till.is_visible("4 wins are waiting to be collected.")

    till.click(top_button)
    till.click(accept)
    wait(600ms)
    till.click(top_button)
    expect pool.wins(are_collected: true) == ["Tape for ann"]
  })
}

test "confirming records the win that was asked about, unless a correction has moved it" {
  at_the_desk((pool, till) => {
    till.click("Hand over Wrench to bo")
    pool.manager.send(hand_over_call(pool.ann))
    wait(2s)
    till.click(accept)
    expect pool.wins(are_collected: true) == ["Tape for ann", "Wrench for bo"]
    expect till.is_visible("Wrench handed to bo.")

    till.click("Hand over Torch to di")
    pool.land_on([1, 2, 3, 1])
    wait(2s)
    till.click(accept)
    expect till.has_text(css("body"), "The score has been changed")
    expect pool.wins(are_collected: false) == ["Cutter for cy", "Torch for ann"]
  })
}
