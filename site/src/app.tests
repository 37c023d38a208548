import test_tabs { css, role, wait }
import ./helpers/games { straight_on }
import ./helpers/mouse_player { make_move, pass_frames, play_until_aboard }
import ./helpers/pixels { color_on_pond, colors_on_pond, shows_froglet_at, shows_lizard_at, yellow }
import ./helpers/tabs {
  advice, canvas, large_screen, open_game, open_page, open_with_records, point_at, score,
}
import ./lesson { Lesson }
import ./rules/froglet { Perch }
import ./rules/game { Game }
import ./rules/levels { Level }
import ./rules/plane { origin, point }
import ./rules/ripples { push_at }

with test_tabs

test "the pond is tiled in mint and pink" {
  tab = open_game(size: large_screen)
  (mint, pink) = (color_on_pond(tab, point(200, 200)), color_on_pond(tab, point(200, 140)))
  expect mint.g > mint.b > mint.r
  expect pink.r > pink.b > pink.g
}

test "the caiman and the froglets are drawn where the rules have them" {
  tab = open_game(size: large_screen)
  back = color_on_pond(tab, Level.soap_dish.caiman().center)
  expect back.b < 100 and back.g > back.r

  // Every fifth froglet is yellow.
  for index in 0..24 by 5 {
    forehead = Level.soap_dish.froglet_places()[index] + point(0, -3)
    expect color_on_pond(tab, forehead) == yellow
  }
}

test "the red circle is as wide as the caiman's hearing" {
  tab = open_game(size: large_screen)
  snout = Level.soap_dish.caiman().snout()
  (inside, outside) =
    (color_on_pond(tab, snout + point(72, 0)), color_on_pond(tab, snout + point(80, 0)))
  expect inside.r > inside.g and outside.r < outside.g
}

const start = point(-560, 75)
const south_bank = point(0, 345)

test "a held key sprints the lizard straight across, from bank to bank" {
  tab = open_game(size: large_screen)
  expect shows_lizard_at(tab, start)
  tab.key_down("up")
  wait(5s)
  expect shows_lizard_at(tab, -start) and not shows_lizard_at(tab, start)
}

test "pointing at the land walks the lizard round the bank" {
  tab = open_game(size: large_screen)
  point_at(tab, south_bank)
  wait(2s)
  expect shows_lizard_at(tab, south_bank)
}

test "the water changes color just where it pushes" {
  set_time_limit(2m)
  tab = open_game(size: large_screen)
  row = List.filled_by(110, step => point(-520.0 + F64(step), 120))
  calm = colors_on_pond(tab, row)
  var game = Game(:soap_dish)
  tab.key_down("space")
  wait(1400ms)
  pass_frames(edit game, straight_on, 28)

  var pushed = 0, still = 0
  for at, place in row {
    // A pixel that a ring's edge runs through could be either.
    corners = [point(-0.5, -0.5), point(1.5, -0.5), point(-0.5, 1.5), point(1.5, 1.5)]
    pushes = corners.count(corner => push_at(game.rings, place + corner) != origin)
    if pushes == 4 { pushed += 1 } else if pushes == 0 { still += 1 } else { continue }
    expect (color_on_pond(tab, place) != calm[at]) == (pushes == 4)
  }

  expect pushed > 15 and still > 15
}

test "the mouse tosses froglets aboard, and a splash by the snout floats them off" {
  set_time_limit(2m)
  tab = open_game()
  var game = play_until_aboard(tab, 8)
  while game.caiman.is_afloat() { make_move(tab, edit game, point(316, 8)) }
  expect advice(tab) == "Too near the snout! Everyone floats off."
  expect score(tab)[0] == "0 / 24"
}

test "the clock and the breath run only during a dash, and starting again resets them" {
  tab = open_game()
  wait(1s)
  expect score(tab) == ["0 / 24", "0:00.0"]
  tab.key_down("space")
  wait(3550ms)
  expect score(tab)[1] == "0:03.5" and tab.attribute(role(:progressbar), "value") == "75"
  tab.key_up("space")
  tab.click("Start this pond again")
  expect score(tab) == ["0 / 24", "0:00.0"] and tab.attribute(role(:progressbar), "value") == "100"

  // Space goes back to the lizard, and doesn't press the button again.
  tab.key_down("space")
  wait(550ms)
  tab.key_up("space")
  expect score(tab)[1] == "0:00.5"
}

test "on a phone, a touch that's interrupted is a dunking and no worse" {
  tab = open_page(size: point(390, 800), has_touch_screen: true)
  tab.set_frame_rate(10)
  expect not tab.overflows_horizontally(css("header"))
  tab.tap("My turn")
  tab.finger_down(canvas, 300, 400)
  wait(500ms)
  tab.cancel_touch()
  wait(600ms)
  expect advice(tab).starts_with("Slow down and you sink!")
  wait(2s)
  expect advice(tab).starts_with("Press and hold")
}

test "the lesson does what its captions say, and then starts over" {
  set_time_limit(2m)
  tab = open_page(size: each(point(1280, 800), point(568, 320), point(375, 553)))
  tab.set_frame_rate(10)
  wait(5s)
  expect advice(tab).starts_with("Run a wide loop") and score(tab)[0] == "0 / 24"
  wait(5s)
  expect advice(tab).starts_with("Charge at the caiman")
  wait(3s)
  expect score(tab)[0] == "14 / 24"
  wait(2s)
  expect advice(tab).starts_with("Lily pads catch") and score(tab)[0] == "14 / 24"
  wait(4s)
  expect advice(tab).starts_with("Sprint over a pad") and score(tab)[0] == "17 / 24"
  wait(1.5s)
  expect advice(tab).starts_with("Press and hold") and score(tab) == ["0 / 24", "0:00.0"]
}

test "a game waits while the lesson plays, even if that's asked for twice" {
  tab = open_game()
  tab.key_down("w")
  wait(1050ms)
  tab.key_up("w")
  for _ in 0..2 {
    tab.click("Show me how")
    wait(3s)
  }

  tab.click("My turn")
  expect score(tab) == ["0 / 24", "0:01.0"] and not tab.is_visible("My turn")
}

test "the last froglet wins the pond, the next one follows, and the time is kept" {
  set_time_limit(16m)
  tab = open_game()
  _ = play_until_aboard(tab, 24)
  time = score(tab)[1]
  tab.pointer_up()
  wait(3s)
  expect tab.is_visible("“…Really?”") and tab.is_visible("All 24 aboard in {time}.")
  expect tab.is_visible("That’s your best!")
  tab.press("space")
  expect score(tab) == ["0 / 36", "0:00.0"] and tab.is_visible("The Jelly Bean")
  expect not tab.is_visible("Next pond")

  tab.reload()
  tab.click("Pick a pond")
  expect tab.texts(css(".best"))[..2] == ["Best {time}", "Still asleep"]
}

test "someone who comes back skips the lesson, and picks up at the first pond that isn't won" {
  tab = open_with_records(`{"best_tenths": {"soap_dish": 653, "peanut": 1200}}`)
  expect tab.is_visible("The Jelly Bean") and not tab.is_visible("My turn")
  tab.click("Pick a pond")
  expect tab.texts(css(".best"))
    == ["Best 1:05.3", "Still asleep", "Best 2:00.0", "Still asleep", "Still asleep"]
}

test "records that can't be read count as none" {
  expect open_with_records(`{"best_tenths": {"soap_dish": -5}}`).is_visible("My turn")
}

test "the menu pauses a dash, and the keys work on the pond that's picked" {
  tab = open_game()
  tab.key_down("w")
  wait(550ms)
  tab.click("Pick a pond")
  wait(2s)
  tab.key_up("w")
  expect score(tab) == ["0 / 24", "0:00.5"]
  tab.click(css(".choices strong", text: "The Lazy Susan"))
  tab.key_down("space")
  wait(350ms)
  expect score(tab) == ["0 / 60", "0:00.3"]
}

test "the sound stays off once it's turned off" {
  tab = open_game()
  tab.click("Turn the sound off")
  tab.reload()
  tab.click("Turn the sound on")
  expect tab.is_visible("Turn the sound off")
}

test "after the menu is closed, Space sprints" {
  tab = open_game()
  tab.click("Pick a pond")
  tab.press("escape")
  tab.key_down("space")
  wait(350ms)
  expect score(tab)[1] == "0:00.3"
}

test "a tower is drawn as tall as the froglets that are stacked in it" {
  set_time_limit(2m)
  tab = open_page(size: large_screen)
  tab.click("Show me how")
  wait(12s)
  var game = Game(:soap_dish), lesson = Lesson {}, top = Perch { seat: 0, level: 0 }
  for _ in 0..720 { game.step(lesson.steer(game, 0.05 / 3.0), 0.05 / 3.0) }
  for froglet in game.crowd.froglets {
    if froglet.doing is :aboard(perch) and perch.level > top.level { top = perch }
  }

  summit = game.caiman.seat(top.seat) - point(0, 5.0 + 17.0 * F64(top.level))
  expect top.level >= 3 and score(tab)[0] == "{game.crowd.count_aboard()} / 24"
  expect shows_froglet_at(tab, summit) and not shows_froglet_at(tab, summit - point(0, 22))
}

test "the left and right keys turn the lizard to its own left and right" {
  (key, bank) = each(("left", point(-414, -282)), ("d", point(-400, 290)))
  tab = open_game(size: large_screen)
  tab.key_down("space")
  wait(400ms)
  tab.key_down(key)
  wait(350ms)  // This is nearly a right angle.
  tab.key_up(key)
  wait(2s)
  expect shows_lizard_at(tab, bank)
}

test "random clicks and keys never break the page" {
  set_time_limit(4m)
  tab = open_page()
  tab.set_frame_rate(4)
  tab.run_random_steps(30)
}

test "a stray key doesn't turn a press on the land into a dash" {
  tab = open_game()
  point_at(tab, point(-600, 0))
  tab.pointer_down()
  tab.key_down("left")
  wait(1s)
  expect score(tab)[1] == "0:00.0"
}

test "a stray key doesn't stop the lizard from circling a pointer that's held still" {
  tab = open_game()
  point_at(tab, point(-240, 60))
  tab.pointer_down()
  wait(2s)
  tab.press("space")
  wait(4050ms)
  expect score(tab)[1] == "0:06.0"
}
