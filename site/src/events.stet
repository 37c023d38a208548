// Reads the browser's key and pointer events, and passes on those that are for the game. Who gets a
// key is decided here, and nowhere else:
// - While the focus is in the pond menu, the menu gets every key.
// - Space is for a button if it went down there. A browser would press whichever button has the
//   focus when Space is let go, so any other Space is kept from them. Stet sees to a held Enter.
// - The game gets the keys that `is_for_game` picks, and the browser gets the rest.
import browser
import ./input { is_game_key }
import ./picture/camera { Camera }
import ./play
import ./rules/plane { Point, point }
import ./session
import ./sound

// "My turn" isn't one of them, since there Space ends the lesson as any game key does.
const buttons = "button:not(.welcome *)"

// Whether Space went down on a button, and the focus has stayed there.
var is_space_on_button = false

pub fn key_down(event: KeyEvent) {
  follow_space(event)  // This has to come first, since `is_for_game` goes by what it finds.
  if not is_for_game(event) { return }
  event.prevent_default()
  sound.allow()
  session.hold_key(event.code, event.repeat)
}

// A keydown never leaves a dialog, so the menu calls this, and `key_down` doesn't hear the key.
pub fn key_down_in_menu(event: KeyEvent) { follow_space(event) }

pub fn key_up(event: KeyEvent) {
  if event.code == "Space" {
    if not @is_space_on_button { event.prevent_default() }
    @is_space_on_button = false
  }

  session.release_key(event.code)
}

pub fn move_focus() { @is_space_on_button = false }

fn follow_space(event: KeyEvent) {
  if event.code != "Space" { return }
  if event.repeat {
    event.prevent_default()
  } else {
    target = browser.event_of(event.handle)?.target_element
    @is_space_on_button = target?.matches(buttons) else false
  }
}

fn is_for_game(event: KeyEvent) -> Bool {
  if event.ctrl or event.meta or event.alt or not is_game_key(event.code) { return false }
  if event.code == "Space" and @is_space_on_button { return false }

  // After a win, a new press is left to the victory card. A key may still be held from the last
  // dash, though, so the game goes on taking repeats, to keep the browser from acting on them.
  not play.game.is_won() or event.repeat
}

pub fn pointer_down(event: PointerEvent) {
  if event.button != 0 { return }
  if not event.touch { sound.allow() }
  session.press(event.id, place_of(event))
}

pub fn pointer_move(event: PointerEvent) { session.move(event.id, place_of(event)) }
pub fn pointer_up(event: PointerEvent) { session.lift(event.id) }

fn place_of(event: PointerEvent) -> Point {
  Camera { size: point(event.width, event.height) }.to_pond(point(event.x, event.y))
}

// A key or a button that's let go in another window is never reported.
task let_go_on_leaving {
  loop {
    await Window.wait_for(["blur"])
    session.let_go()
  }
}
