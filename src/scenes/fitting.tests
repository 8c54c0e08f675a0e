// These measure the page, so they run in Chromium.
import test_tabs { BrowserTab, css }
import server/scenarios
import ../board { RowGame, row_game }
import ../main { play }
import ../profile { take_name }

with scenarios, test_tabs

fn is_on_screen(tab: BrowserTab, target: Str, width: Int, height: Int) -> Bool {
  tab.bounding_boxes(target).all(box => {
    box.x >= 0.0
      and box.y >= 0.0
      and box.x + box.width <= F64(width)
      and box.y + box.height <= F64(height)
  })
}

test "a firm's long name doesn't push the winners off the TV" {
  play(() => {
    game = row_game()
    game.play_out(["ann", "bo", "ann"])
    take_name(game.ann, "Northern Illinois Plumbing, Heating and Drain Services")
    tv = game.manager.open_tab("/games/{game.id}/tv")
    tv.resize(1920, 1080)
    expect is_on_screen(tv, css(".quarters li"), 1920, 1080)
  })
}
