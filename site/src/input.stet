// What the player's hands are doing, and the controls that come of it.
import ./rules/lizard { Controls, Lizard }
import ./rules/plane { Point }

type Command = sprint | left | right

// Keys go by their position, so these sit together on any layout.
table command_for(code: Str) -> Command? {
  "Space" or "ArrowUp" or "KeyW" => :sprint
  "ArrowLeft" or "KeyA"          => :left
  "ArrowRight" or "KeyD"         => :right
  else                           => none
}

pub fn is_game_key(code: Str) -> Bool { command_for(code) is not none }

// Something that can be pressed. Every finger and the mouse count as one pointer.
type Source = pointer | key(code: Text)

// `pressed` is the id of the pointer that's down. Any other finger is ignored until it lifts.
//
// A press is fresh if it's made after the lesson has ended. From then until the next lesson, its
// source is `unlocked`, which means that holding it can start a dash. Letting go doesn't lock it
// again, since a key may next go down unheard, as in the menu, and come back only as a repeat.
pub type Input {
  target: Point? = none,
  pressed: Int? = none,
  keys: Set<Text> = Set(),
  unlocked: Set<Source> = Set(),
}
  // A pointer that's down has the steering. Failing that, any keys that are held have it.
  claim if @pressed is not none { @target is not none } else { @keys.is_empty() or @target is none }

pub fn Input.new() -> Input { Input {} }

// A key that's really still down will repeat, and is then held again.
pub fn Input.let_go(edit self) { self = Input { unlocked: @unlocked } }

pub fn Input.press(edit self, pointer: Int, target: Point, is_fresh: Bool = true) {
  if @pressed is none { @pressed = pointer }
  if @pressed != pointer { return }
  @target = target
  if is_fresh { @unlocked.add(:pointer) }
}

pub fn Input.move(edit self, pointer: Int, target: Point) {
  // A mouse that's only bumped doesn't take the steering from the keys.
  if @pressed == pointer or (@pressed is none and @keys.is_empty()) { @target = target }
}

pub fn Input.lift(edit self, pointer: Int) {
  if @pressed != pointer { return }
  @pressed = none
  if not @keys.is_empty() { @target = none }
}

pub fn Input.hold_key(edit self, code: Str, is_fresh: Bool = true) {
  @keys.add(code)
  if is_fresh { @unlocked.add(:key(code)) }
  if @pressed is none { @target = none }
}

pub fn Input.release_key(edit self, code: Str) { @keys.swap_remove(code) }

fn Input.is_held(self, command: Command) -> Bool { @keys.any(code => command_for(code) == command) }

pub fn Input.controls(self) -> Controls {
  claim if @pressed is not none {
    result.steering is :toward(_)
  } else {
    @keys.is_empty() or result.steering is :turn(_)
  }

  turn = (if @is_held(:right) { 1.0 } else { 0.0 }) - (if @is_held(:left) { 1.0 } else { 0.0 })
  Controls {
    is_sprinting: @pressed is not none or @is_held(:sprint),
    steering: if @target is some(target) { :toward(target) } else { :turn(turn) },
  }
}

// Any press keeps a dash going, but only an unlocked source starts one.
pub fn Input.controls_for(self, lizard: Lizard) -> Controls {
  claim identical(result.steering, @controls().steering)
  claim if lizard.gait is not :sprinting and result.is_sprinting {
    (@pressed is not none and @unlocked.has(:pointer))
      or any code in @keys { @unlocked.has(:key(code)) }
  }

  if lizard.gait is :sprinting { return @controls() }
  is_sprinting = (@pressed is not none and @unlocked.has(:pointer))
    or @keys.any(code => command_for(code) == :sprint and @unlocked.has(:key(code)))
  Controls { ..@controls(), is_sprinting }
}
