// Plays the page by mouse. It plans on a copy of the game, which keeps in step with the page's.
import test_tabs { BrowserTab, wait }
import ../rules/froglet { Flight }
import ../rules/game { Game }
import ../rules/lizard { Controls }
import ../rules/plane { Point, direction, distance, origin }
import ./games { sprint_toward }
import ./tabs { point_at, score }

// Does to a copy of the game what the page does to its own, at 20 frames a second.
pub fn pass_frames(edit game: Game, controls: Controls, frames: Int) {
  for _ in 0..3 * frames { game.step(controls, 0.05 / 3.0) }
}

// Holds the pointer on `target` for some frames of a new Soap Dish, and leaves it down. Returns a
// copy of the page's game.
pub fn dash_at(tab: BrowserTab, target: Point, frames: Int) -> Game {
  var game = Game(:soap_dish)
  point_at(tab, target)
  tab.pointer_down()
  wait(50ms * frames)
  pass_frames(edit game, sprint_toward(target), frames)
  game
}

// A move lets go for one frame, and then holds the pointer on `target` for a second and a half.
fn after_move(take game: Game, target: Point) -> Game {
  pass_frames(edit game, Controls { steering: :toward(target) }, 1)
  pass_frames(edit game, sprint_toward(target), 30)
  game
}

pub fn make_move(tab: BrowserTab, edit game: Game, target: Point) {
  point_at(tab, target)
  if game.seconds > 0.0 { tab.pointer_up() }
  wait(50ms)
  tab.pointer_down()
  wait(1500ms)
  game = after_move(game, target)
}

// Froglets on their way to a seat or a pad, or there, count most, and then being near a loose one.
fn promise_of(game: Game) -> Int {
  if not game.caiman.is_asleep() { return -1_000_000 }
  loose = game.crowd.froglets.filter(
    froglet => froglet.doing is :floating | :flying(Flight { goal: :water, .. })
  )
  gaps = loose.map(froglet => distance(froglet.place, game.lizard.place).to_int_clamped(0, 999))
  -1000 * loose.size - (gaps.min() else 0)
}

// Spots all round a few loose froglets, each of which is a whole pixel of the small screen.
fn targets_in(game: Game) -> List<Point> {
  loose = game.crowd.froglets.filter(froglet => not froglet.is_aboard())
  if loose.is_empty() { return [] }
  List.filled_by(36, at => {
    spot = loose[at % loose.size].place + direction(2.4 * F64(at)) * (20.0 + 4.0 * F64(at))
    game.crowd.pond.keep_in(origin, spot).map(part => (part / 2.0).round() * 2.0)
  })
}

data Plan { game: Game, moves: List<Point> = [] }

// Searches for moves on the first pond, keeping the few most promising plans at each turn.
fn moves_to_board(count: Int) -> List<Point> {
  var plans: List<Plan> = [Plan { game: Game(:soap_dish) }]
  while plans[0].game.crowd.count_aboard() < count {
    plans = plans.flat_map(plan => targets_in(plan.game)
      .map(target => Plan { game: after_move(plan.game, target), moves: plan.moves + [target] }))

    plans.sort_by(plan => -promise_of(plan.game))
    plans.truncate(4)
  }

  plans[0].moves
}

// Three moves that leave a froglet on the first pad.
pub fn moves_to_load_a_pad() -> List<Point> {
  for first in targets_in(Game(:soap_dish)) {
    game = after_move(Game(:soap_dish), first)
    for second in targets_in(game) {
      if after_move(after_move(game, second), second).crowd.count_sitting(0) > 0 {
        return [first, second, second]
      }
    }
  }

  panic("no such moves were found")
}

// Plays by mouse, and returns a copy of the page's game.
pub fn play_until_aboard(tab: BrowserTab, count: Int) -> Game {
  var game = Game(:soap_dish)
  for target in moves_to_board(count) {
    make_move(tab, edit game, target)
    expect score(tab)[0] == "{game.crowd.count_aboard()} / 24"
  }

  game
}
