// What's worth some spray or a sound. It's read from the game, and never changes it.
import ./rules/game { Game }
import ./rules/plane { Point }

// A splash is any foot's that starts a ring, whether it's a stride or a slap.
pub type Happening =
  | splash(Point)
  | pop(Point)
  | plop(Point)
  | settle
  | stamp
  | fling
  | board(level: Int)
  | dunk(Point)
  | wake

pub fn happenings_between(before: Game, after: Game) -> List<Happening> {
  var happenings = List<Happening>()
  for ring in after.rings {
    is_new = not before.rings.any(earlier => earlier.footfall == ring.footfall)
    if is_new { happenings.push(:splash(ring.footfall.place)) }
  }

  for stamp in after.stamps {
    is_new = not before.stamps.any(earlier => earlier.footfall == stamp.footfall)
    if is_new { happenings.push(:stamp) }
  }

  for index, froglet in after.crowd.froglets {
    match (before.crowd.froglets[index].doing, froglet.doing) {
      (:floating, :flying(_)) => happenings.push(:pop(froglet.place))
      (:flying(_), :on_pad(_)) => happenings.push(:settle)
      (:on_pad(_), :flying(_)) => happenings.push(:fling)
      (:flying(_), :aboard(perch)) => happenings.push(:board(perch.level))
      (:flying(_) | :aboard(_), :floating) => happenings.push(:plop(froglet.place))
      else => continue
    }
  }

  if before.lizard.gait is :sprinting and after.lizard.is_dunked() {
    happenings.push(:dunk(after.lizard.place))
  }

  if before.caiman.is_asleep() and not after.caiman.is_asleep() { happenings.push(:wake) }
  happenings
}
