// Checks that the towers are painted at their true height, and hide no froglet.
import test_tabs { wait }
import ../helpers/games { about_to_win }
import ../helpers/mouse_player { pass_frames }
import ../helpers/pixels { color_on_pond, shows_froglet_at, skins }
import ../helpers/setups { FixedSetup, InstantWin }
import ../helpers/tabs { canvas, large_screen, open_page, pick_pond, score }
import ../lesson { Lesson }
import ../picture/camera { Camera }
import ../rules/caiman { Seat }
import ../rules/froglet { Froglet, Perch }
import ../rules/game { Game }
import ../rules/levels { Level, Opening }
import ../rules/lizard { Controls }
import ../rules/plane { Point, distance, point }
import ../setup { Setup }

with test_tabs

test "a tower is drawn as tall as the froglets that are stacked in it" {
  set_time_limit(2m)
  tab = open_page(size: large_screen)
  tab.click("Show me how")
  wait(12s)
  var game = Game(:soap_dish), lesson = Lesson {}, top = Perch { seat: 0, level: 0 }
  for _ in 0..720 { game.step(lesson.steer(game, 0.05 / 3.0), 0.05 / 3.0) }
  for froglet in game.crowd.froglets {
    if froglet.doing is :aboard(perch) and perch.level > top.level { top = perch }
  }

  summit = game.caiman.seat(top.seat) - point(0, 5.0 + 17.0 * F64(top.level))
  expect top.level >= 3 and score(tab)[0] == "{game.crowd.count_aboard()} / 24"
  expect shows_froglet_at(tab, summit) and not shows_froglet_at(tab, summit - point(0, 22))
}

// The skins go round in fives, so in this order no tower has a skin that the next one has.
const seats: List<Seat> = List.filled_by(24, index => if index < 20 { index % 5 } else { 5 })

test "the Soap Dish's six towers of four show at least half of every face"
    with Setup = InstantWin { seats } {
  camera = Camera { size: point(1280, 800) }
  tab = open_page(size: camera.size)
  pick_pond(tab, :soap_dish)
  wait(100ms)
  expect score(tab)[0] == "24 / 24"

  var hidden = List<Int>()
  for index, seat in seats {
    level = seats[..index].count(earlier => earlier == seat)

    // A face is 20 wide, just under the eyes.
    face = Level.soap_dish.caiman().seat(seat) - point(0, 7.0 + 17.0 * F64(level))
    pixels = List.filled_by(41, at => camera.to_screen(face + point(F64(at - 20), 0)))
    showing = pixels.count(pixel => tab.color_at(canvas, pixel.x, pixel.y) == skins[index % 5])
    if showing < 10 { hidden.push(index) }
  }

  expect hidden == []
}

fn is_behind_a_tower(game: Game, place: Point) -> Bool {
  game.crowd.froglets.any(
    froglet => froglet.doing is :aboard(perch)
      and distance(froglet.place - point(0, 5.0 + 17.0 * F64(perch.level)), place) < 8.0
  )
}

// One tall tower, with a straggler in the water behind it.
fn tower_and_straggler() -> Opening {
  caiman = Level.soap_dish.caiman()
  straggler = Froglet { place: caiman.seat(2) - point(0, 107) }
  Opening { caiman, froglets: about_to_win(caiman, List.filled(10, 2)).froglets + [straggler] }
}

test "a straggler behind a tower stays in view as the tower wobbles"
    with Setup = FixedSetup { opening: tower_and_straggler() } {
  set_time_limit(2m)
  tab = open_page(size: large_screen)
  pick_pond(tab, :soap_dish)
  var game = Game.from_opening(:soap_dish, tower_and_straggler())

  for _ in 0..9 {
    wait(300ms)
    pass_frames(edit game, Controls {}, 6)
    froglets = game.crowd.froglets
    expect froglets.any(froglet => froglet.is_floating() and is_behind_a_tower(game, froglet.place))
    for index, froglet in froglets {
      if not froglet.is_floating() { continue }
      expect color_on_pond(tab, froglet.place + point(0, -3)) == skins[index % skins.size]
    }
  }
}
