// Checks that the keys, the mouse and a finger move the lizard.
import test_tabs { css, wait }
import ../helpers/pixels { shows_lizard_at }
import ../helpers/tabs {
  advice, canvas, hold_shortcut, keep_holding, large_screen, open_game, open_page, point_at,
  right_click_water, score,
}
import ../rules/plane { point }

with test_tabs

const start = point(-560, 75)
const south_bank = point(0, 345)

test "a held key sprints the lizard straight across, from bank to bank" {
  tab = open_game(size: large_screen)
  expect shows_lizard_at(tab, start)
  tab.key_down("up")
  wait(5s)
  expect shows_lizard_at(tab, -start) and not shows_lizard_at(tab, start)
}

test "the left and right keys turn the lizard to its own left and right" {
  (key, bank) = each(("left", point(-414, -282)), ("d", point(-400, 290)))
  tab = open_game(size: large_screen)
  tab.key_down("space")
  wait(400ms)
  tab.key_down(key)
  wait(350ms)  // This is nearly a right angle.
  tab.key_up(key)
  wait(2s)
  expect shows_lizard_at(tab, bank)
}

test "pointing at the land walks the lizard round the bank" {
  tab = open_game(size: large_screen)
  point_at(tab, south_bank)
  wait(2s)
  expect shows_lizard_at(tab, south_bank)
}

test "on a phone, a touch that's interrupted is a dunking and no worse" {
  tab = open_page(size: point(390, 800), has_touch_screen: true)
  tab.set_frame_rate(10)
  expect not tab.overflows_horizontally(css("header"))
  tab.tap("My turn")
  tab.finger_down(canvas, 300, 400)
  wait(500ms)
  tab.cancel_touch()
  wait(600ms)
  expect advice(tab).starts_with("Slow down and you sink!")
  wait(2s)
  expect advice(tab).starts_with("Press and hold")
}

test "a stray key doesn't turn a press on the land into a dash" {
  tab = open_game()
  point_at(tab, point(-600, 0))
  tab.pointer_down()
  tab.key_down("left")
  wait(1s)
  expect score(tab)[1] == "0:00.0"
}

test "a stray key doesn't stop the lizard from circling a pointer that's held still" {
  tab = open_game()
  point_at(tab, point(-240, 60))
  tab.pointer_down()
  wait(2s)
  tab.press("space")
  wait(4050ms)
  expect score(tab)[1] == "0:06.0"
}

test "neither a browser's shortcut nor a right click starts a dash" {
  tab = open_game()
  for (modifier, key) in [("ctrl", "space"), ("alt", "w"), ("meta", "up")] {
    hold_shortcut(tab, modifier, key)
  }

  right_click_water(tab)
  expect score(tab)[1] == "0:00.0"
}

// The page never hears such a key go down, and only hears it repeat.
test "a key that went down in the menu dashes only if it has been pressed since the lesson" {
  (was_pressed, time) = each((true, "0:00.3"), (false, "0:00.0"))
  tab = open_game()
  if was_pressed { tab.press("w") }
  tab.click("Pick a pond")
  tab.key_down("w")
  tab.click("Back to the game")
  keep_holding(tab, "w", 400ms)
  wait(50ms)
  expect score(tab)[1] == time
}
