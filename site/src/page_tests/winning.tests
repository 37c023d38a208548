// Checks what a win says, and what comes after it.
import test_tabs { css, wait }
import ../helpers/games { seats_for }
import ../helpers/mouse_player { play_until_aboard }
import ../helpers/setups { InstantWin }
import ../helpers/tabs { open_game, open_page, pick_pond, score }
import ../setup { Setup }

with test_tabs

test "the last froglet wins the pond, the next one follows, and the time is kept" {
  set_time_limit(16m)
  tab = open_game()
  _ = play_until_aboard(tab, 24)
  time = score(tab)[1]
  tab.pointer_up()
  wait(3s)
  expect tab.is_visible("“…Really?”") and tab.is_visible("All 24 aboard in {time}.")
  expect tab.is_visible("That’s your best!")
  tab.press("space")
  expect score(tab) == ["0 / 36", "0:00.0"] and tab.is_visible("The Jelly Bean")
  expect not tab.is_visible("Next pond")

  tab.reload()
  tab.click("Pick a pond")
  expect tab.texts(css(".best"))[..2] == ["Best {time}", "Still asleep"]
}

test "winning the last pond completes the prank"
    with Setup = InstantWin { seats: seats_for([10; 6]) } {
  tab = open_page()
  pick_pond(tab, :lazy_susan)
  wait(3s)
  expect tab.is_visible("All 60 aboard in 0:00.0.") and tab.is_visible("That’s your best!")
  expect tab.is_visible("That was the last pond. The prank is complete!")
  tab.click("All the ponds")
  expect tab.is_visible("Best 0:00.0")
}
