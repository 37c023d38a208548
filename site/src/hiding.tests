// Checks that the towers don't hide a froglet that's still to be got aboard.
import test_tabs { wait }
import ./helpers/games { about_to_win }
import ./helpers/mouse_player { pass_frames }
import ./helpers/pixels { color_on_pond, skins }
import ./helpers/setups { FixedSetup }
import ./helpers/tabs { large_screen, open_page, pick_pond }
import ./rules/froglet { Froglet }
import ./rules/game { Game }
import ./rules/levels { Level, Opening }
import ./rules/lizard { Controls }
import ./rules/plane { Point, distance, point }
import ./setup { Setup }

with test_tabs

fn is_behind_a_tower(game: Game, place: Point) -> Bool {
  game.crowd.froglets.any(
    froglet => froglet.doing is :aboard(perch)
      and distance(froglet.place - point(0, 5.0 + 17.0 * F64(perch.level)), place) < 8.0
  )
}

// One tall tower, with a straggler in the water behind it.
fn tower_and_straggler() -> Opening {
  caiman = Level.soap_dish.caiman()
  straggler = Froglet { place: caiman.seat(2) - point(0, 107) }
  Opening { caiman, froglets: about_to_win(caiman, List.filled(10, 2)).froglets + [straggler] }
}

test "a straggler behind a tower stays in view as the tower wobbles"
    with Setup = FixedSetup { opening: tower_and_straggler() } {
  set_time_limit(2m)
  tab = open_page(size: large_screen)
  pick_pond(tab, :soap_dish)
  var game = Game.from_opening(:soap_dish, tower_and_straggler())

  for _ in 0..9 {
    wait(300ms)
    pass_frames(edit game, Controls {}, 6)
    froglets = game.crowd.froglets
    expect froglets.any(froglet => froglet.is_floating() and is_behind_a_tower(game, froglet.place))
    for index, froglet in froglets {
      if not froglet.is_floating() { continue }
      expect color_on_pond(tab, froglet.place + point(0, -3)) == skins[index % skins.size]
    }
  }
}
