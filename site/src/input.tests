import ./rules/plane { point }

test "a second finger neither steers nor ends the dash" {
  var input = Input()
  input.press(1, point(10, 10))
  input.press(2, point(99, 99))
  input.lift(2)
  expect input.controls() == Controls { is_sprinting: true, steering: :toward(point(10, 10)) }
  input.lift(1)
  expect not input.controls().is_sprinting
}

test "the keys keep the steering while any is held" {
  var input = Input()
  input.move(1, point(10, 10))
  for code in ["Space", "ArrowUp", "KeyA"] {
    expect is_game_key(code)
    input.hold_key(code)
  }

  expect not is_game_key("Tab")
  input.move(1, point(11, 10))
  input.release_key("Space")
  expect input.controls() == Controls { is_sprinting: true, steering: :turn(-1) }
}
