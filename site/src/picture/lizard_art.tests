import ../rules/plane { distance }

test "as a foot lands, it's drawn where the rules put the footfall" (is_on_left_foot: Bool) {
  lizard = Lizard { place: point(30, 40), heading: 2, gait: :sprinting, is_on_left_foot }
  drawn = foot_of(lizard, if is_on_left_foot { -1.0 } else { 1.0 }, 0)
  expect distance(lizard.place + drawn.rotate(direction(2)), lizard.foot()) < 0.001
}
