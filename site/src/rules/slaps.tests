// Sinks the lizard on the real ponds, and follows its last three slaps.
import math { pi }
import ../helpers/games {
  after_footfall_at, after_letting_go, game_with, loaded_game, play, resting, sprint_toward,
  straight_on, sunk_at,
}
import ./caiman { Caiman, Mood }
import ./game { Game, longest_step }
import ./levels { Level, Opening }
import ./lizard { Controls, Lizard }
import ./plane { Point, angle_of, direction, distance, point }
import ./ripples { Footfall }

const frame = 1.0 / 60.0

// A ring that started `seconds` into a paddle, and the lizard at that moment.
data Splash { seconds: F64, footfall: Footfall, lizard: Lizard }

// Paddles to the bank, with each of `hands` in turn for a step.
fn paddle_ashore(
  edit game: Game,
  hands: [Controls] = [Controls {}],
  step: F64 = frame,
) -> List<Splash> {
  var splashes = List<Splash>(), steps = 0
  while game.lizard.is_dunked() {
    game.step(hands[steps % hands.size], step)
    steps += 1
    for ring in game.rings.filter(ring => ring.age == 0.0) {
      splashes.push(Splash {
        seconds: F64(steps) * step,
        footfall: ring.footfall,
        lizard: game.lizard,
      })
    }
  }

  splashes
}

fn expect_three_slaps(splashes: [Splash], sunk: Lizard, step: F64) {
  expect splashes.size == 3
  var was_left = sunk.stride_side == :left
  for at, splash in splashes {
    (lizard, due) = (splash.lizard, [0.15, 0.3, 0.45][at])
    expect (splash.seconds - due).abs() < step
    expect distance(lizard.place, sunk.place).is_near(135.0 * splash.seconds, 1e-6)
    beside = (splash.footfall.place - lizard.place).rotate(direction(-lizard.heading))
    expect distance(beside, point(0, if was_left { 7.0 } else { -7.0 })) < 1e-6
    expect splash.footfall.heading == direction(lizard.heading)
    was_left = not was_left
  }
}

// The spots and the moment in this test and the next were recorded from a game with no slaps.
test "a lizard that lets go slaps three times, which changes neither its paddle nor its next dash" {
  var game = after_letting_go()
  (sunk, seconds) = (game.lizard, game.seconds)
  splashes = paddle_ashore(edit game)
  expect_three_slaps(splashes, sunk, frame)
  expect splashes.map(splash => distance(splash.lizard.place, sunk.place).floor()) == [20, 40, 60]
  expect distance(game.lizard.place, point(-560.845, 59.676)) < 0.001
  expect (game.seconds - seconds).is_near(70.0 * frame, 1e-9)
  for _ in 0..12 { game.step(straight_on, frame) }
  expect game.rings.last() is some(ring)
    and distance(ring.footfall.place, point(-517.843, 62.14)) < 0.001
}

test "a stumble that doesn't sink the lizard makes no slap, and moves none of its strides' rings" {
  var game = Game(:soap_dish), places = List<Point>()
  for at in 0..400 {
    turn = if 36 <= at < 58 { 1.0 } else { 0.0 }
    game.step(Controls { is_sprinting: not (18 <= at < 30), steering: :turn(turn) }, frame)
    for ring in game.rings.filter(ring => ring.age == 0.0) { places.push(ring.footfall.place) }
  }

  expect game.lizard.gait is :ashore
  expect places.map(place => place.map(part => part.round())) == [
    point(-519, 63), point(-480, 72), point(-442, 53), point(-402, 65), point(-361, 79),
    point(-362, 120), point(-344, 156), point(-352, 200), point(-333, 236), point(-342, 280),
  ]
}

test "out of breath, a lizard slaps the same three times whatever is pressed, at any frame rate" {
  // The page splits each of 20 frames a second into three steps.
  step = each(longest_step, 0.05 / 3.0, 1.0 / 60.0, 1.0 / 144.0, 1.0 / 360.0)
  circling = sprint_toward(point(-370, 40))
  var game = Game(:soap_dish)
  while not game.lizard.is_dunked() { game.step(circling, step) }
  expect game.lizard.breath == 0.0
  (sunk, hands) = (
    game.lizard,
    each(
      [Controls { is_sprinting: true, steering: :turn(1) }, sprint_toward(point(0, 0))],
      [Controls {}, straight_on],
    ),
  )
  var struggling = copy game
  splashes = paddle_ashore(edit game, hands: [circling], step: step)
  expect_three_slaps(splashes, sunk, step)
  expect paddle_ashore(edit struggling, hands: hands, step: step)
      .map(it => (it.seconds, it.footfall))
    == splashes.map(it => (it.seconds, it.footfall))
}

test "each sinking has three slaps of its own" {
  var game = Game(:soap_dish)
  for _ in 0..3 {
    play(edit game, straight_on, 3)
    while not game.lizard.is_dunked() { game.step(Controls {}, frame) }
    sunk = game.lizard
    expect_three_slaps(paddle_ashore(edit game), sunk, frame)
  }
}

const open_water = point(-400, 40)

// The game at the first slap after a sinking in open water, with a lone swimmer 60 units east of
// it.
fn at_first_slap() -> Game {
  var empty = sunk_at(game_with(:soap_dish, [point(0, 100)]), open_water, 1)
  swimmer = paddle_ashore(edit empty)[0].footfall.place + point(60, 0)
  var game = sunk_at(game_with(:soap_dish, [swimmer]), open_water, 1)
  while game.rings.is_empty() { game.step(Controls {}, frame) }
  game
}

test "a slap's ring pushes a swimmer just as a sprinting foot's does, and lasts as long" {
  var slapped = resting(at_first_slap())
  (foot, swimmer) = (slapped.rings[0].footfall.place, slapped.crowd.froglets[0].place)
  var trodden = resting(after_footfall_at(game_with(:soap_dish, [swimmer]), foot))
  for step in 1..=90 {
    slapped.step(Controls {}, 0.02)
    trodden.step(Controls {}, 0.02)
    expect distance(slapped.crowd.froglets[0].place, trodden.crowd.froglets[0].place) < 1e-9
    expect slapped.rings.size == Int(F64(step) * 0.02 < 1.75)
  }

  expect slapped.crowd.froglets[0].place.x > swimmer.x + 5.0
}

test "a slap's ring that meets an older one head-on tosses a swimmer, by the way the lizard faced" {
  slapped = at_first_slap()
  (slap, swimmer) = (slapped.rings[0].footfall, slapped.crowd.froglets[0].place)

  // The older ring is from a foot that was running east, 73 units beyond the swimmer.
  trodden = after_footfall_at(game_with(:soap_dish, [swimmer]), swimmer + point(73, 0))
  var game = sunk_at(trodden, open_water, 1)
  while game.rings.size < 2 { game.step(Controls {}, frame) }
  game = resting(game)
  for _ in 0..40 { game.step(Controls {}, frame) }
  expect game.crowd.froglets[0].doing is :flying(flight)
    and flight.goal is :water
    and angle_of(flight.to - flight.from).is_near(angle_of(point(3, 0) - slap.heading), 1e-6)
}

test "by the bank, one slap splashes, one falls on land, and a new dash doesn't get the third" {
  landing = Lizard(Level.soap_dish.pond(), pi).place
  var game = sunk_at(Game(:soap_dish), landing + point(50, 0), pi)
  splashes = paddle_ashore(edit game, hands: [straight_on])
  expect splashes.size == 1 and splashes[0].seconds.is_near(0.15, 1e-9)
  expect game.lizard.place == landing and game.seconds.is_near(0.37, frame)

  // The new dash's first foot falls after 0.157 seconds.
  for _ in 0..10 { game.step(straight_on, frame) }
  expect game.lizard.gait is :sprinting and game.rings.size == 1
  for _ in 0..5 { game.step(straight_on, frame) }
  expect game.rings.size == 2 and not game.rings[1].footfall.is_slap()
}

test "slaps under a pad make no ring and no stamp, and aren't made up later" {
  loaded = loaded_game(:soap_dish, [0; 6], sitting: [3])
  var game = sunk_at(loaded, point(0, 215 - 55), pi / 2.0)
  expect game.lizard.gait is :paddling(landing) and distance(landing, point(0, 345)) < 0.001
  while game.lizard.is_dunked() {
    game.step(Controls {}, frame)
    expect game.rings.is_empty()
      and game.stamps.is_empty()
      and game.crowd.froglets == loaded.crowd.froglets
  }
}

fn game_in_mood(level: Level, mood: Mood) -> Game {
  Game.from_opening(level, Opening { ..level.opening(), caiman: Caiman { ..level.caiman(), mood } })
}

test "slaps on his back make no ring, unless he's under" {
  // It paddles north from his south flank, and only the third slap is clear of him.
  (mood, on_back) = each((Mood.asleep, 2), (Mood.glaring(0), 2), (Mood.diving(1), 0))
  var game = sunk_at(game_in_mood(:jelly_bean, mood), point(10, -125), -pi / 2.0)
  hundredths = paddle_ashore(edit game).map(splash => (splash.seconds * 100.0).round())
  expect hundredths == [15.0, 30.0, 45.0][on_back..]
}

test "a sinking by the snout never wakes him, and just the slaps in the red circle are left out" {
  level = each(Level.all)
  (asleep, snout) = (loaded_game(level, [2; 6], sitting: [1]), level.caiman().snout())
  var left_out = 0, kept = 0
  for spot in 0..60 {
    place = snout + direction(2.4 * F64(spot)) * (2.0 * F64(spot))
    var game = sunk_at(asleep, place, F64(spot))
    while game.lizard.is_dunked() {
      slaps = game.lizard.slaps
      game.step(Controls {}, frame)
      expect game.caiman.is_asleep() and game.crowd.count_aboard() == 12
      foot = game.lizard.foot()
      if game.lizard.slaps == slaps or not game.crowd.pond.is_water(foot) { continue }
      if game.crowd.pond.pad_at(foot) is not none or game.caiman.has_body_at(foot) { continue }
      is_outside = distance(foot, game.caiman.snout()) >= 76.0
      expect game.rings.any(ring => ring.age == 0.0) == is_outside
      if is_outside { kept += 1 } else { left_out += 1 }
    }
  }

  expect left_out > 20 and kept > 20
}

test "slaps in the red circle do splash while he's awake, or once the pond is won" {
  start = each(
    game_in_mood(:soap_dish, :glaring(0)),
    game_in_mood(:soap_dish, :diving(1)),
    loaded_game(:soap_dish, [4; 6]),
  )
  snout = start.caiman.snout()
  var game = sunk_at(start, snout, 0)
  splashes = paddle_ashore(edit game)
  expect splashes.size == 3
    and splashes.all(splash => distance(splash.footfall.place, snout) < 76.0)
  expect game.is_won() == start.is_won()
}

test "he can doze off between two slaps, or at one, and isn't woken again" {
  start = game_in_mood(:soap_dish, :diving(3.2 - frame * F64(each(0..27))))
  var game = sunk_at(start, start.caiman.snout(), 0)
  _ = paddle_ashore(edit game)
  expect game.caiman.is_asleep()
}
