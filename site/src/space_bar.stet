// Lets Space press only the button that had the focus when it went down. A browser would press
// whichever has it when Space is let go. Stet already sees to a held Enter.
import browser

// "My turn" isn't one of them, since there Space ends the lesson as any game key does.
const buttons = "button:not(.welcome *)"

// Whether Space went down on a button, and the focus has stayed there. If so, it isn't for the
// game.
pub var is_on_button = false

pub fn go_down(event: KeyEvent) {
  if event.code != "Space" { return }
  if event.repeat {
    event.prevent_default()
  } else {
    @is_on_button = browser.event_of(event.handle)?.target_element?.matches(buttons) else false
  }
}

pub fn go_up(event: KeyEvent) {
  if event.code != "Space" { return }
  if not @is_on_button { event.prevent_default() }
  @is_on_button = false
}

pub fn leave_button() { @is_on_button = false }
