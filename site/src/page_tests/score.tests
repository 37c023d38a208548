// Checks the score, the clock, the breath and the advice as a game goes on.
import test_tabs { BrowserTab, css, role, wait }
import ../helpers/games { loaded_opening, sprint_toward }
import ../helpers/mouse_player { dash_at, make_move, pass_frames, play_until_aboard }
import ../helpers/pixels { color_on_pond, warning_red }
import ../helpers/setups { FixedSetup }
import ../helpers/tabs { advice, large_screen, open_game, open_page, pick_pond, score }
import ../rules/levels { Level, Opening }
import ../rules/lizard { Lizard }
import ../rules/plane { point }
import ../setup { Setup }

with test_tabs

test "the clock and the breath run only during a dash, and starting again resets them" {
  tab = open_game()
  wait(1s)
  expect score(tab) == ["0 / 24", "0:00.0"]
  tab.key_down("space")
  wait(3550ms)
  expect score(tab)[1] == "0:03.5" and tab.attribute(role(:progressbar), "value") == "75"
  tab.key_up("space")
  tab.click("Start this pond again")
  expect score(tab) == ["0 / 24", "0:00.0"] and tab.attribute(role(:progressbar), "value") == "100"

  // Space goes back to the lizard, and doesn't press the button again.
  tab.key_down("space")
  wait(550ms)
  tab.key_up("space")
  expect score(tab)[1] == "0:00.5"
}

test "the mouse tosses froglets aboard, and a splash by the snout floats them off" {
  set_time_limit(2m)
  tab = open_game()
  var game = play_until_aboard(tab, 8)
  while game.caiman.is_afloat() { make_move(tab, edit game, point(316, 8)) }
  expect advice(tab) == "Too near the snout! Everyone floats off."
  expect score(tab)[0] == "0 / 24"
}

fn eighteen_aboard(swimming: Int) -> Opening {
  var opening = loaded_opening(:soap_dish, [3; 6])
  opening.froglets.extend(Level.soap_dish.opening().froglets[..swimming])
  opening
}

test "the advice counts down the last five froglets"
    with Setup = FixedSetup { opening: eighteen_aboard(6) } {
  (swimming, words) = each(
    (6, "Froglets inside a hairpin fly the way you were running."),
    (5, "Just 5 froglets to go. Mind the snout!"),
    (1, "Just 1 froglet to go. Mind the snout!"),
  )
  Setup.opening = eighteen_aboard(swimming)
  tab = open_page()
  pick_pond(tab, :soap_dish)
  wait(100ms)
  expect score(tab) == ["18 / {18 + swimming}", "0:00.0"] and advice(tab) == words
}

test "a minute in a hidden tab costs a tenth of a second, and lets go of a held key" {
  tab = open_game()
  tab.key_down("w")
  wait(550ms)
  tab.hide()
  wait(1m)
  tab.show()
  wait(50ms)
  expect score(tab)[1] == "0:00.6"
  wait(600ms)
  expect advice(tab) == "Slow down and you sink! No harm done: paddle to shore."
}

fn shows_bar_over(tab: BrowserTab, lizard: Lizard) -> Bool {
  color_on_pond(tab, lizard.place - point(0, 50)) == warning_red
}

// test/breath_bar.py reads the colors of the score's own bar at the same two moments.
test "with a quarter of the breath left, the bar, a small one over the lizard and the advice warn" {
  set_time_limit(2m)
  (middle, low_bar) = (point(-370, 40), css(".low progress"))
  tab = open_game(size: large_screen)
  var game = dash_at(tab, middle, 207)
  expect score(tab)[1] == "0:10.3" and advice(tab).starts_with("Loop wide")
  expect not tab.is_visible(low_bar) and not shows_bar_over(tab, game.lizard)

  wait(300ms)
  pass_frames(edit game, sprint_toward(middle), 6)
  expect score(tab)[1] == "0:10.6" and advice(tab) == "Nearly out of breath. Make for the bank!"
  expect tab.is_visible(low_bar) and shows_bar_over(tab, game.lizard)
}
