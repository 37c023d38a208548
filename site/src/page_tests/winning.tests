// Checks what a win says, and what comes after it.
import test_tabs { css, wait }
import ../helpers/games { loaded_opening, seats_for }
import ../helpers/mouse_player { play_until_aboard }
import ../helpers/setups { FixedSetup, InstantWin }
import ../helpers/tabs {
  advice, open_game, open_page, open_with_records, pick_pond, point_at, score,
}
import ../rules/levels { Level }
import ../setup { Setup }

with test_tabs

test "the last froglet wins the pond, the next one follows, and the time is kept" {
  set_time_limit(16m)
  tab = open_game()
  _ = play_until_aboard(tab, 24)
  time = score(tab)[1]
  tab.pointer_up()
  wait(3s)
  expect tab.is_visible("“…Really?”") and tab.is_visible("All 24 aboard in {time}.")
  expect tab.is_visible("That’s your best!")
  tab.press("space")
  expect score(tab) == ["0 / 36", "0:00.0"] and tab.is_visible("The Jelly Bean")
  expect not tab.is_visible("Next pond")

  tab.reload()
  tab.click("Pick a pond")
  expect tab.texts(css(".best"))[..2] == ["Best {time}", "Still asleep"]
}

test "winning the last pond completes the prank"
    with Setup = InstantWin { seats: seats_for([10; 6]) } {
  tab = open_page()
  pick_pond(tab, :lazy_susan)
  wait(3s)
  expect tab.is_visible("All 60 aboard in 0:00.0.") and tab.is_visible("That’s your best!")
  expect tab.is_visible("That was the last pond. The prank is complete!")
  tab.click("All the ponds")
  expect tab.is_visible("Best 0:00.0")
}

test "a slower win shows the best time, and playing again keeps it"
    with Setup = FixedSetup {
      opening: loaded_opening(:soap_dish, [4, 4, 4, 4, 4, 3], sitting: [1]),
    } {
  set_time_limit(2m)
  tab = open_with_records(`{"best_tenths": {"soap_dish": 10}}`)
  pick_pond(tab, :soap_dish)
  point_at(tab, Level.soap_dish.pond().pads[0])
  tab.pointer_down()
  wait(6s)
  tab.pointer_up()
  expect tab.texts(css(".victory small")) == ["Your best is 0:01.0."]
  expect not tab.is_visible("That’s your best!")

  tab.click("Play again")
  expect not tab.is_visible(css(".victory")) and tab.is_visible("The Soap Dish")
  expect score(tab)[1] == "0:00.0"
  tab.click("Pick a pond")
  expect tab.texts(css(".best"))[0] == "Best 0:01.0"
}

test "each next pond's card comes after a pause, with a remark of its own"
    with Setup = InstantWin { seats: seats_for([4; 6]) } {
  set_time_limit(2m)
  remarks = [
    "“I only shut my eyes for a minute!”",
    "“I know where you bask, lizard.”",
    "“I was awake the whole time.”",
    "“Nobody move. I’m keeping them.”",
  ]
  tab = open_page()
  pick_pond(tab, :jelly_bean)
  for at, remark in remarks {
    if at > 0 { tab.click("Next pond") }
    wait(2s)
    expect not tab.is_visible(css(".victory")) and advice(tab) == "Everyone’s aboard!"
    wait(500ms)
    expect tab.texts(css(".victory h2")) == [remark]
  }
}
