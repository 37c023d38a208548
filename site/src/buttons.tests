// Checks that a key is either for the game or for a button, and never for both.
import test_tabs { BrowserTab, css, wait }
import ./tabs { advice, open_game, pick_pond, score }

with test_tabs

// A key repeats while it's held.
fn hold(tab: BrowserTab, key: Str, tenths: Int) {
  for _ in 0..tenths {
    wait(100ms)
    tab.key_repeat(key)
  }
}

const menu = css("dialog")

test "pausing while Space is held leaves the Clover waiting behind the menu" {
  tab = open_game()
  pick_pond(tab, :clover)
  tab.key_down("space")
  hold(tab, "space", 7)
  wait(50ms)
  tab.click("Pick a pond")
  hold(tab, "space", 3)
  tab.key_up("space")
  expect tab.is_visible(menu)
  tab.click("Back to the game")
  expect score(tab) == ["0 / 48", "0:00.7"] and tab.is_visible("The Clover")
}
