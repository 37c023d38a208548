// Checks that a key is either for the game or for a button, and never for both.
import test_tabs { BrowserTab, css, role, wait }
import ../helpers/games { loaded_opening, resting, seats_for }
import ../helpers/setups { FixedSetup, InstantWin }
import ../helpers/tabs { advice, canvas, keep_holding, open_game, open_page, pick_pond, score }
import ../setup { Setup }

with test_tabs

// Sprints for a third of a second, and leaves the key down.
fn dash(tab: BrowserTab, key: Str) {
  tab.key_down(key)
  keep_holding(tab, key, 300ms)
  wait(50ms)
}

fn tab_to(tab: BrowserTab, button: Str) {
  for _ in 0..6 {
    if not tab.is_focused(button) { tab.press("tab") }
  }

  expect tab.is_focused(button)
}

const menu = css("dialog")

// Their tooltips have the same words.
const lesson_button = role(:button, "Show me how")
const menu_button = role(:button, "Pick a pond")
const restart_button = role(:button, "Start this pond again")
const sound_button = role(:button, "Turn the sound off")
const round_buttons = [lesson_button, menu_button, restart_button, sound_button]

test "pausing while Space is held leaves the Clover waiting behind the menu" {
  tab = open_game()
  pick_pond(tab, :clover)
  tab.key_down("space")
  keep_holding(tab, "space", 700ms)
  wait(50ms)
  tab.click(menu_button)
  keep_holding(tab, "space", 300ms)
  tab.key_up("space")
  expect tab.is_visible(menu)
  tab.click("Back to the game")
  expect score(tab) == ["0 / 48", "0:00.7"] and tab.is_visible("The Clover")
}

test "pausing while Space is held leaves twelve froglets aboard"
    with Setup = FixedSetup { opening: loaded_opening(:soap_dish, [2; 6], sitting: [6, 6]) } {
  tab = open_game()
  pick_pond(tab, :soap_dish)
  tab.key_down("space")
  keep_holding(tab, "space", 300ms)
  wait(50ms)
  tab.click(menu_button)
  keep_holding(tab, "space", 300ms)
  tab.key_up("space")
  tab.click("Back to the game")
  expect score(tab) == ["12 / 24", "0:00.3"]
}

test "a new press of Space in the menu picks a pond, and the lizard waits on the bank" {
  tab = open_game()
  dash(tab, "space")
  tab.click(menu_button)
  tab.key_up("space")
  tab.press("tab")
  tab.key_down("space")
  keep_holding(tab, "space", 300ms)
  tab.key_up("space")
  wait(500ms)
  expect score(tab) == ["0 / 36", "0:00.0"] and not tab.is_visible(menu)
}

test "a dash goes on while Tab moves the focus, and letting go only sinks the lizard" {
  tab = open_game()
  dash(tab, "space")
  tab_to(tab, restart_button)
  keep_holding(tab, "space", 1s)
  expect score(tab)[1] == "0:01.3" and advice(tab).starts_with("Loop wide")
  tab.key_up("space")
  wait(700ms)
  expect score(tab)[1] == "0:02.0" and advice(tab).starts_with("Slow down and you sink!")
}

// Whatever button is pressed, it changes one of these, as long as the clock has run.
fn state_of(tab: BrowserTab) -> List<Text> {
  sound = if tab.is_visible(sound_button) { "on" } else { "off" }
  score(tab) + tab.texts(css("h1 small, h2")) + [sound]
}

// No time passes, so only a button could change anything.
fn expect_nothing_pressed(tab: BrowserTab, key: Str, repeats: Int) {
  before = state_of(tab)
  for _ in 0..repeats { tab.key_repeat(key) }
  tab.key_up(key)
  expect state_of(tab) == before
}

// The ways in which a button can get the focus from under a key.
type Move = tabbing | mouse_down

fn Move.make(self, tab: BrowserTab, button: Str) {
  match self {
    :tabbing => tab_to(tab, button)
    :mouse_down => {
      tab.hover(button)
      tab.pointer_down()
    }
  }
}

// The mouse slides off the button, so that it doesn't click.
fn Move.undo(self, tab: BrowserTab, button: Str) {
  if self != :mouse_down { return }
  tab.point_at(button, 20, -6)
  tab.pointer_up()
}

test "a key that's already down presses no round button, however that gets the focus" {
  set_time_limit(4m)
  (key, move) = (each("space", "enter"), each(Move.all))
  tab = open_game()
  dash(tab, "w")
  for button in round_buttons {
    for repeats in [0, 3] {
      tab.focus(canvas)
      tab.key_down(key)
      move.make(tab, button)
      expect_nothing_pressed(tab, key, repeats)
      move.undo(tab, button)
    }
  }
}

test "a key that's already down presses no button in the menu, wherever it went down" {
  set_time_limit(4m)
  (key, starts_in_menu) = each(("space", false), ("space", true), ("enter", false))
  move = each(Move.all)
  tab = open_game()
  dash(tab, "w")
  for button in [css(".choices > :nth-child(2)"), "Back to the game"] {
    for repeats in [0, 3] {
      if not starts_in_menu { tab.key_down(key) }
      tab.click(menu_button)
      if starts_in_menu { tab.key_down(key) }
      move.make(tab, button)
      expect_nothing_pressed(tab, key, repeats)
      move.undo(tab, button)
      tab.press("escape")
    }
  }
}

test "a key that's already down presses no button on the victory card, which takes the focus"
    with Setup = InstantWin { seats: seats_for([4; 6]) } {
  set_time_limit(4m)
  key = each("space", "enter")
  (button, move) = each(("Next pond", Move.tabbing), ("Play again", Move.mouse_down))
  tab = open_game()
  tab.set_frame_rate(10)
  pick_pond(tab, :soap_dish)
  tab.key_down(key)
  keep_holding(tab, key, 2600ms)
  move.make(tab, button)
  expect_nothing_pressed(tab, key, 3)
  expect tab.is_visible("Next pond")
}

test "a tap of Space on a round button opens the menu, and costs no dunking" {
  tab = open_game()
  tab_to(tab, menu_button)
  tab.key_down("space")
  wait(100ms)
  tab.key_up("space")
  wait(2s)
  expect tab.is_visible(menu) and score(tab) == ["0 / 24", "0:00.0"]
}

test "a held Space works the lesson, sound and restart buttons once each, and starts no dash" {
  set_time_limit(4m)
  tab = open_game()
  dash(tab, "space")
  tab.key_up("space")
  wait(3s)
  time = score(tab)[1]
  press_slowly(tab, lesson_button)
  tab.click("My turn")
  expect state_of(tab) == ["0 / 24", time, "The Soap Dish", "on"] and time != "0:00.0"
  press_slowly(tab, sound_button)
  expect state_of(tab) == ["0 / 24", time, "The Soap Dish", "off"]
  press_slowly(tab, restart_button)
  expect state_of(tab) == ["0 / 24", "0:00.0", "The Soap Dish", "off"]
}

fn press_slowly(tab: BrowserTab, button: Str) {
  tab_to(tab, button)
  tab.key_down("space")
  keep_holding(tab, "space", 1s)
  tab.key_up("space")
  wait(300ms)
}

// What's going on when a button is pressed.
type Occasion = resting | dashing | lesson

// Space has dashed on the Clover before, so it's a key that could again.
fn Occasion.open(self, browser: Str) -> BrowserTab {
  tab = open_page(browser: browser)
  tab.set_frame_rate(10)
  pick_pond(tab, :clover)
  dash(tab, "space")
  tab.key_up("space")
  match self {
    :resting => wait(2450ms)
    :dashing => dash(tab, "w")
    :lesson => {
      tab.click(lesson_button)
      wait(1450ms)
    }
  }

  tab
}

// Enter presses a button as it goes down, and Space as it comes up.
fn screen_after(key: Str, button: Str, occasion: Occasion) -> Text {
  tab = occasion.open(key)
  tab.focus(button)
  if key == "space" {
    tab.key_down(key)
    keep_holding(tab, key, 300ms)
    tab.key_up(key)
  } else {
    wait(300ms)
    tab.press(key)
  }

  wait(700ms)
  screen = tab.screen()
  tab.close()
  screen
}

test "whatever is going on, Space on a round button does just what Enter does" {
  set_time_limit(8m)
  (button, occasion) = (each(round_buttons), each(Occasion.all))
  expect screen_after("space", button, occasion) == screen_after("enter", button, occasion)
}

test "W dashes with the focus on any round button" {
  set_time_limit(4m)
  tab = open_game()
  for button in round_buttons {
    tab.click(restart_button)
    tab_to(tab, button)
    dash(tab, "w")
    tab.key_up("w")
    expect score(tab)[1] == "0:00.3"
  }
}

// What a mouse or a finger can do to a button.
type Touch = click | tap | right_click | slide_off

fn Touch.make(self, tab: BrowserTab, button: Str) {
  match self {
    :click => tab.click(button)
    :tap => tab.tap(button)
    :right_click => tab.right_click(button)
    :slide_off => {
      Move.mouse_down.make(tab, button)
      Move.mouse_down.undo(tab, button)
    }
  }

  if tab.is_visible(menu) { tab.press("escape") }
}

test "after a pointer has been on a round button, Space is for the game, even if Tab led there" {
  set_time_limit(8m)
  (touch, is_in_lesson) = (each(Touch.all), each(false, true))
  tab = open_game()
  for button in round_buttons {
    tab.click(if is_in_lesson { lesson_button } else { restart_button })
    tab.focus(button)
    touch.make(tab, button)
    ends_lesson = tab.is_visible("My turn")
    before = tab.is_visible(sound_button)
    dash(tab, "space")
    tab.key_up("space")
    expect score(tab)[1] == (if ends_lesson { "0:00.0" } else { "0:00.3" })
    expect not tab.is_visible("My turn") and not tab.is_visible(menu)
    expect tab.is_visible(sound_button) == before
    tab.click(restart_button)
  }
}
