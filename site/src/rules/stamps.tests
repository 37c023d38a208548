// Runs the lizard over the pads of the real ponds.
import math { tau }
import ../helpers/games {
  after_footfall, after_footfall_at, after_rest, loaded_game, play, straight_on,
}
import ./caiman { seat_count }
import ./froglet { Froglet }
import ./game { Game, with_lizard }
import ./levels { Level }
import ./lizard { Controls, Lizard, sprint_speed }
import ./plane { Point, direction, distance, point }
import ./pond { Pond }

fn towers_in(game: Game) -> List<Int> {
  List.filled_by(
    seat_count,
    seat => game.crowd.froglets.count(
      froglet => froglet.doing is :aboard(perch) and perch.seat == seat
    ),
  )
}

fn sitters_in(game: Game) -> List<Froglet> {
  game.crowd.froglets.filter(froglet => froglet.is_on_pad())
}

fn sprinting_at(place: Point, heading: F64) -> Lizard {
  Lizard { place, heading, gait: :sprinting, speed: sprint_speed }
}

test "the first foot on any pad flings its four sitters to the lowest towers, from any angle" {
  level = each(Level.all)
  pads = level.pond().pads
  (pad, angle) = (each(0..pads.size), tau * F64(each(0..12)) / 12.0)
  sitting = List.filled_by(pads.size, other => if other == pad { 4 } else { 2 })
  turn = if level == :lazy_susan { angle } else { 0.0 }
  var game = with_lizard(
    loaded_game(level, [3, 1, 2, 2, 4, 2], sitting: sitting, turn: turn),
    sprinting_at(pads[pad] - direction(angle) * 100.0, angle),
  )
  others = sitters_in(game).filter(sitter => distance(sitter.place, pads[pad]) > 45.0)

  while game.stamps.is_empty() {
    expect sitters_in(game).size == others.size + 4
    game.step(straight_on, 0.02)
  }

  expect game.crowd.froglets.count(froglet => froglet.is_flying()) == 4
  play(edit game, straight_on, 3)
  expect game.stamps.size == 2 and game.rings.size == 1
  expect distance(game.rings[0].footfall.place, pads[pad]) > 45.0

  // The flight takes as long as any other, however far it is.
  expect after_rest(game, 8).crowd.count_aboard() == 14
  later = after_rest(game, 9)
  expect towers_in(later) == [3, 3, 3, 3, 4, 2] and sitters_in(later) == others
}

const lesson_pad = Level.soap_dish.pond().pads[0]

fn ten_aboard_and_five_sitting() -> Game {
  loaded_game(:soap_dish, [2, 2, 2, 2, 1, 1], sitting: [5])
}

test "sitters stay through his glare and his dive, stamped or not, until a stamp finds him asleep" {
  var game = after_footfall(ten_aboard_and_five_sitting(), 196, 0)
  sitters = sitters_in(game)
  while not game.caiman.is_asleep() {
    game = after_rest(after_footfall_at(game, lesson_pad), 2)
    expect game.stamps.size > 0 and sitters_in(game) == sitters
  }

  game = after_rest(game, 50)
  expect sitters.size == 5 and sitters_in(game) == sitters
  expect game.crowd.froglets.count(froglet => froglet.is_floating()) == 10
  game = after_rest(after_footfall_at(game, lesson_pad), 15)
  expect towers_in(game) == [1, 1, 1, 1, 1, 0] and sitters_in(game) == []
}

test "if he's woken a tenth of a second after a stamp, the sitters come down in the water" {
  flung = after_rest(after_footfall_at(ten_aboard_and_five_sitting(), lesson_pad), 1)
  expect flung.crowd.froglets.count(froglet => froglet.is_flying()) == 5
  later = after_rest(after_footfall(flung, 196, 0), 11)
  expect later.crowd.froglets.all(froglet => froglet.is_floating())
}

test "a paddle across a loaded pad is just what it would be with no pad, and stamps nothing" {
  // It has stopped trying, and has half a stride to go before it sinks.
  var lizard = Lizard { ..sprinting_at(lesson_pad - point(0, 70), tau / 4.0), speed: 130 }
  var game = with_lizard(loaded_game(:soap_dish, [0; 6], sitting: [3]), lizard), crossings = 0
  bare_pond = Pond { ..game.crowd.pond, pads: [] }
  while game.lizard.gait is not :ashore {
    game.step(Controls {}, 0.02)
    _ = lizard.step(bare_pond, Controls {}, 0.02)
    expect game.lizard == lizard and game.stamps.is_empty()
    if game.lizard.is_dunked() and distance(game.lizard.place, lesson_pad) < 30.0 { crossings += 1 }
  }

  expect crossings > 10 and sitters_in(game).size == 3
}

test "a pad gives no breath, and a lizard that slows on one sinks" {
  lizard = Lizard { ..sprinting_at(lesson_pad - point(20, 0), 0), speed: 160, breath: 0.5 }
  var game = with_lizard(Game(:soap_dish), lizard)
  play(edit game, Controls {}, 2)
  expect game.lizard.is_dunked() and game.crowd.pond.pad_at(game.lizard.place) == 0
  expect game.lizard.breath < 0.5
}

test "a last sitter wins the pond as it lands, and not before" {
  var game = after_rest(loaded_game(:soap_dish, [4, 4, 4, 4, 4, 3], sitting: [1]), 20)
  expect game.crowd.count_aboard() == 23 and not game.is_won()
  game = after_footfall_at(game, lesson_pad)
  expect not after_rest(game, 11).is_won() and after_rest(game, 12).is_won()
}
