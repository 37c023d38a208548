// What the player's hands are doing, and the controls that come of it.
import ./rules/lizard { Controls }
import ./rules/plane { Point }

type Command = sprint | left | right

// Keys go by their position, so these sit together on any layout.
table command_for(code: Str) -> Command? {
  "Space" or "ArrowUp" or "KeyW" => :sprint
  "ArrowLeft" or "KeyA"          => :left
  "ArrowRight" or "KeyD"         => :right
  else                           => none
}

pub fn is_game_key(code: Str) -> Bool { command_for(code) is not none }

// `pressed` is the id of the pointer that's down. Any other finger is ignored until it lifts.
pub type Input { target: Point? = none, pressed: Int? = none, keys: Set<Text> = Set() }
  // A pointer that's down has the steering. Failing that, any keys that are held have it.
  claim if @pressed is not none { @target is not none } else { @keys.is_empty() or @target is none }

pub fn Input.new() -> Input { Input {} }

pub fn Input.press(edit self, pointer: Int, target: Point) {
  if @pressed is none { @pressed = pointer }
  if @pressed == pointer { @target = target }
}

pub fn Input.move(edit self, pointer: Int, target: Point) {
  // A mouse that's only bumped doesn't take the steering from the keys.
  if @pressed == pointer or (@pressed is none and @keys.is_empty()) { @target = target }
}

pub fn Input.lift(edit self, pointer: Int) {
  if @pressed != pointer { return }
  @pressed = none
  if not @keys.is_empty() { @target = none }
}

pub fn Input.hold_key(edit self, code: Str) {
  @keys.add(code)
  if @pressed is none { @target = none }
}

pub fn Input.release_key(edit self, code: Str) { @keys.swap_remove(code) }

fn Input.is_held(self, command: Command) -> Bool { @keys.any(code => command_for(code) == command) }

pub fn Input.controls(self) -> Controls {
  claim if @pressed is not none {
    result.steering is :toward(_)
  } else {
    @keys.is_empty() or result.steering is :turn(_)
  }

  turn = (if @is_held(:right) { 1.0 } else { 0.0 }) - (if @is_held(:left) { 1.0 } else { 0.0 })
  Controls {
    is_sprinting: @pressed is not none or @is_held(:sprint),
    steering: if @target is some(target) { :toward(target) } else { :turn(turn) },
  }
}
