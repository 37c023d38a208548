// Checks the score, the clock, the breath and the advice as a game goes on.
import test_tabs { role, wait }
import ../helpers/mouse_player { make_move, play_until_aboard }
import ../helpers/tabs { advice, open_game, score }
import ../rules/plane { point }

with test_tabs

test "the clock and the breath run only during a dash, and starting again resets them" {
  tab = open_game()
  wait(1s)
  expect score(tab) == ["0 / 24", "0:00.0"]
  tab.key_down("space")
  wait(3550ms)
  expect score(tab)[1] == "0:03.5" and tab.attribute(role(:progressbar), "value") == "75"
  tab.key_up("space")
  tab.click("Start this pond again")
  expect score(tab) == ["0 / 24", "0:00.0"] and tab.attribute(role(:progressbar), "value") == "100"

  // Space goes back to the lizard, and doesn't press the button again.
  tab.key_down("space")
  wait(550ms)
  tab.key_up("space")
  expect score(tab)[1] == "0:00.5"
}

test "the mouse tosses froglets aboard, and a splash by the snout floats them off" {
  set_time_limit(2m)
  tab = open_game()
  var game = play_until_aboard(tab, 8)
  while game.caiman.is_afloat() { make_move(tab, edit game, point(316, 8)) }
  expect advice(tab) == "Too near the snout! Everyone floats off."
  expect score(tab)[0] == "0 / 24"
}
