// Checks how froglets stack, and that each flies to the level that it takes.
import ../helpers/games { play, sprint_toward }
import ../helpers/ponds { hairpin_at }
import ../helpers/scripted_player { after_lesson, take_turn }
import ./caiman { Caiman }
import ./crowd { Crowd }
import ./froglet { Froglet }
import ./game { Game, longest_step }
import ./levels { Level }
import ./lizard { Controls }
import ./pilot { Pilot, lesson_route }
import ./plane { origin, point }
import ./pond { Pond }
import ./ripples { Ring }

fn expect_sound_towers(game: Game) {
  perches = game.crowd.froglets.filter_map(froglet => if froglet.doing is :aboard(perch) {
    some((perch.seat, perch.level))
  } else {
    none
  })

  expect Set.of(perches).size == perches.size
  expect perches.all(((seat, level)) => level == 0 or perches.has((seat, level - 1)))
}

test "no two froglets share a place in a tower, and none sits on thin air" {
  expect_sound_towers(after_lesson())
}

// Takes turns until a dozen are aboard.
fn board_a_dozen(edit game: Game) {
  for turn in 0..60 {
    take_turn(edit game, turn)
    expect_sound_towers(game)
    if game.crowd.count_aboard() >= 12 { break }
  }

  expect game.crowd.count_aboard() >= 12
}

test "after a dive, the towers are built again from the bottom, on every pond" {
  set_time_limit(2m)
  var game = Game(each(Level.all))
  board_a_dozen(edit game)
  while game.caiman.is_asleep() { play(edit game, sprint_toward(game.caiman.snout()), 1) }
  play(edit game, Controls {}, 60)
  expect game.crowd.count_aboard() == 0 and game.caiman.is_asleep()
  board_a_dozen(edit game)
}

// Whoever boarded in this step took the level that it was flying to.
fn expect_smooth_landings(before: Crowd, after: Crowd) {
  for index, froglet in after.froglets {
    if before.froglets[index].is_flying() and froglet.doing is :aboard(perch) {
      expect before.landing_level(index) == perch.level
    }
  }
}

test "each froglet of the lesson's volley comes down at the height where it then sits" {
  var game = Game(:soap_dish), pilot = Pilot { route: lesson_route }
  for _ in 0..600 {
    before = game.crowd
    game.step(pilot.steer(game.lizard), longest_step)
    expect_smooth_landings(before, game.crowd)
  }

  expect game.crowd.count_aboard() >= 12
}

type Pause = Int where 0 <= it <= 40
data Pop { froglet: u8, wakes_caiman: Bool, pause: Pause }
type Pops = List<Pop> where it.size <= 40

fn expect_smooth_volleys(pops: [Pop], can_wake: Bool) {
  pond = Pond { half_width: 540, half_height: 330 }
  var crowd = Crowd(pond, List.filled_by(12, index => Froglet {
    place: point(22.0 * F64(index) - 150.0, 200),
  }))

  var caiman = Caiman { center: origin, angle: 0 }, rings = List<Ring>()
  for at, pop in pops {
    place = crowd.froglets[pop.froglet % 12].place
    rings.append(hairpin_at(place.x, place.y))
    if can_wake and pop.wakes_caiman { _ = caiman.hear(caiman.snout()) }

    // With no pause, the next one is tossed in the same step. After the last, they all come down.
    for _ in 0..(if at == pops.size - 1 { 60 } else { pop.pause }) {
      before = crowd
      caiman.step(0.02)
      crowd.step(caiman, rings, none, 0.02)
      rings.clear()
      expect_smooth_landings(before, crowd)
    }
  }
}

test "however tosses and dives overlap, each froglet flies to the level that it takes" (
  pops: Pops,
) {
  expect_smooth_volleys(pops, can_wake: each(false, true))
}

test "a froglet flies to the level that it takes, behind one who just missed the surfacing caiman" {
  pops = [(0, 40), (0, 40), (0, 40), (0, 25), (5, 2), (4, 0)].map(((froglet, pause)) => Pop {
    froglet: u8(froglet),
    wakes_caiman: true,
    pause,
  })

  expect_smooth_volleys(pops, can_wake: true)
}
