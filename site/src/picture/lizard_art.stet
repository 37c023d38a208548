// The basilisk from above. In these shapes, x runs forward from where its feet come down.
import browser
import math { pi }
import ../rules/game { Game }
import ../rules/lizard { Controls, Lizard, straddle, stride_length }
import ../rules/plane { Point, direction, point }
import ../rules/ripples { Side }
import ./brush { Brush, ink, shade }

const scales = "#1fbf5c"
const crest = "#1479c9"
const tail_joints = 13
const joint_length = 6.0

// How long a slapping foot is in the air, and then on the water. Each outlasts the longest frame.
const kick_seconds = 0.12

// A chain of joints from the hips, each of which is dragged along by the one before.
pub data Tail { joints: List<Point> }

pub fn Tail.new(lizard: Lizard) -> Tail {
  var joints: List<Point> = [hips_of(lizard)]
  for joint in 1..tail_joints {
    joints.push(joints[joint - 1] - direction(lizard.heading + 0.2 * F64(joint)) * joint_length)
  }

  Tail { joints }
}

pub fn Tail.follow(edit self, lizard: Lizard) {
  @joints[0] = hips_of(lizard)
  for joint in 1..@joints.size {
    ahead = @joints[joint - 1]
    @joints[joint] = ahead + (@joints[joint] - ahead).normalize_or_zero() * joint_length
  }
}

fn hips_of(lizard: Lizard) -> Point { lizard.place - direction(lizard.heading) * 14.0 }

// A sunk lizard's leg that's above the water. Its foot comes down at `place`, as `lift` falls from
// 1 to 0.
pub data Kick { side: Side, place: Point, lift: F64 }

// A foot stays where its ring began. The next is only raised if it's going to splash.
pub fn kicks_in(game: Game) -> List<Kick> {
  var kicks = List<Kick>()
  for ring in game.rings {
    side = ring.footfall.slapping_side else continue
    if ring.age < kick_seconds {
      kicks.push(Kick { side, place: ring.footfall.place, lift: 0 })
    }
  }

  wait = game.lizard.seconds_to_slap() else return kicks
  var later = copy game.lizard
  slap = later.step(game.crowd.pond, Controls {}, wait) else return kicks
  if wait < kick_seconds and game.would_splash(slap) {
    kicks.push(Kick { side: later.side(), place: slap.place, lift: wait / kick_seconds })
  }

  kicks
}

// A raised foot is flung out to the side, and is larger for being nearer.
pub fn paint_kick(brush: Brush, lizard: Lizard, kick: Kick) {
  height = (kick.lift * pi * 0.8).sin()
  landing = (kick.place - lizard.place).rotate(direction(-lizard.heading))
  foot = landing.mix(point(-10, 34.0 * kick.side.sign), height)
  brush.at(lizard.place, lizard.heading, () => {
    for (color, extra) in outlined {
      paint_leg(brush, kick.side, foot, color, extra, size: 1.5 + 0.4 * height)
    }
  })
}

pub fn paint_lizard(brush: Brush, lizard: Lizard, tail: Tail, kicks: [Kick], time: F64) {
  shadow = lizard.place - brush.camera.up() * 9.0
  brush.at(shadow, lizard.heading, () => brush.oval(4, 0, 34, 10, shade))

  // After a dunking, only its head is above the water.
  brush.pen.global_alpha = if lizard.is_dunked() { 0.3 } else { 1.0 }
  paint_tail(brush, tail)
  brush.at(lizard.place, lizard.heading, () => {
    for side in Side.all {
      is_kicking = kicks.any(kick => kick.side == side)
      paint_limbs(brush, side, foot_of(lizard, side, time), has_leg: not is_kicking)
    }

    brush.pen.scale(1.15, 1.2)
    paint_trunk(brush)
    brush.pen.global_alpha = 1
    paint_head(brush)
  })

  brush.pen.global_alpha = 1
}

fn paint_tail(brush: Brush, tail: Tail) {
  for is_edge in [true, false] {
    for joint in 1..tail.joints.size {
      width = 10.0 - 0.7 * F64(joint) + (if is_edge { 3.6 } else { 0.0 })
      color = if is_edge { ink } else if joint % 3 == 0 { crest } else { scales }
      brush.line(tail.joints[joint - 1..joint + 1], color, width)
    }
  }
}

// A planted foot stays where its ring began, while the other one windmills round to the front.
fn foot_of(lizard: Lizard, side: Side, time: F64) -> Point {
  if lizard.gait is not :sprinting {
    shuffle = if lizard.speed > 0.0 { 9.0 * side.sign * (time * 20.0).sin() } else { 0.0 }
    return point(shuffle - 16.0, 22.0 * side.sign)
  }

  is_planted = side == lizard.stride_side
  if is_planted {
    return point(-stride_length * lizard.stride, straddle * side.sign)
  }

  point(
    stride_length * (lizard.stride - 1.0),
    (straddle + 26.0 * (pi * lizard.stride).sin()) * side.sign,
  )
}

// A limb is painted twice, and the first coat is wider, for its outline.
const outlined = [(ink, 3.4), (scales, 0.0)]

fn paint_limbs(brush: Brush, side: Side, foot: Point, has_leg: Bool) {
  hand = point(12.0 - foot.x * 0.3, 17.0 * side.sign)
  for (color, extra) in outlined {
    if has_leg { paint_leg(brush, side, foot, color, extra) }
    brush.line([point(11, 5.0 * side.sign), point(7, 13.0 * side.sign), hand], color, 3.0 + extra)
  }
}

fn paint_leg(brush: Brush, side: Side, foot: Point, color: Str, extra: F64, size: F64 = 1.0) {
  hip = point(-11, 5.0 * side.sign)
  knee = hip.mix(foot, 0.5) + point(8, 7.0 * side.sign)
  brush.line([hip, knee, foot], color, 5.0 + extra)
  for toe in [0.2, 1.0, 1.8] {
    brush.line([foot, foot + direction(toe * side.sign) * (9.0 * size)], color, 2.0 * size + extra)
  }
}

fn paint_trunk(brush: Brush) {
  brush.oval(2, 0, 21, 9, scales, edge: 1.8)
  brush.shape("M-17 0L-11 -4L-8 -1L-3 -5L0 -1L5 -5L8 -1L13 -4L18 0Q0 6 -17 0", crest)
}

fn paint_head(brush: Brush) {
  brush.shape("M18 0C18 -13 33 -11 43 -3Q46 0 43 3C33 11 18 13 18 0Z", scales, edge: 1.8)
  brush.shape("M32 0Q22 -6 8 0Q22 6 32 0Z", "#ffd23f", edge: 1.2)
  for y in [-8.0, 8.0] {
    brush.oval(30, y, 4.6, 4.6, "white", edge: 1.4)
    brush.oval(31.5, y, 2.2, 2.2, ink)
  }
}
