// Checks that the towers don't hide a froglet that's still to be got aboard.
import test_tabs { TestColor, wait }
import ./mouse_player { make_move, pass_frames }
import ./rules/game { Game }
import ./rules/lizard { Controls }
import ./rules/plane { Point, distance, point }
import ./tabs { color_on_pond, open_game, screen }

with test_tabs

// These build a tall tower on the first pond, and leave a straggler just beyond it. If the rules
// are retuned, find others with a search like the one in mouse_player.tests.
const moves = [
  point(-24, -112), point(-230, 114), point(-44, -62), point(-50, 252), point(-98, 156),
  point(-300, 88), point(-120, 240), point(110, 64), point(18, 92), point(106, -76),
  point(-28, -120), point(-98, 316), point(-38, -240), point(-30, -110), point(-130, -52),
  point(-32, -212), point(2, -228),
]

pub const skins = [
  TestColor { r: 255, g: 210, b: 63, a: 255 },
  TestColor { r: 255, g: 138, b: 61, a: 255 },
  TestColor { r: 182, g: 226, b: 58, a: 255 },
  TestColor { r: 255, g: 176, b: 46, a: 255 },
  TestColor { r: 108, g: 184, b: 255, a: 255 },
]

fn is_behind_a_tower(game: Game, place: Point) -> Bool {
  game.crowd.froglets.any(
    froglet => froglet.doing is :aboard(perch)
      and distance(froglet.place - point(0, 5.0 + 17.0 * F64(perch.level)), place) < 8.0
  )
}

test "a straggler behind a tower stays in view as the tower wobbles" {
  set_time_limit(8m)
  tab = open_game()
  var game = Game(:soap_dish)
  for target in moves { make_move(tab, edit game, target) }
  tab.pointer_up()
  resting = Controls { steering: :toward(moves[moves.size - 1]) }
  wait(4s)
  pass_frames(edit game, resting, 80)
  tab.resize(screen.x.to_int_clamped(), screen.y.to_int_clamped())

  for _ in 0..9 {
    wait(300ms)
    pass_frames(edit game, resting, 6)
    froglets = game.crowd.froglets
    expect froglets.any(froglet => froglet.is_floating() and is_behind_a_tower(game, froglet.place))
    for index, froglet in froglets {
      if not froglet.is_floating() { continue }
      expect color_on_pond(tab, froglet.place + point(0, -3)) == skins[index % skins.size]
    }
  }
}
