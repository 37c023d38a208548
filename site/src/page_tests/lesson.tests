// Checks what the lesson shows, and each way of leaving it.
import test_tabs { BrowserTab, css, wait }
import ../helpers/tabs {
  advice, canvas, hold_shortcut, keep_holding, open_game, open_page, pick_pond, point_at,
  right_click_water, score,
}
import ../rules/levels { Level }
import ../rules/plane { origin, point }

with test_tabs

test "the lesson does what its captions say, and then starts over" {
  set_time_limit(2m)
  tab = open_page(size: each(point(1280, 800), point(568, 320), point(375, 553)))
  tab.set_frame_rate(10)
  wait(5s)
  expect advice(tab).starts_with("Run a wide loop") and score(tab)[0] == "0 / 24"
  wait(5s)
  expect advice(tab).starts_with("Charge at the caiman")
  wait(3s)
  expect score(tab)[0] == "14 / 24"
  wait(2s)
  expect advice(tab).starts_with("Lily pads catch") and score(tab)[0] == "14 / 24"
  wait(4s)
  expect advice(tab).starts_with("Sprint over a pad") and score(tab)[0] == "17 / 24"
  wait(1.5s)
  expect advice(tab).starts_with("Press and hold") and score(tab) == ["0 / 24", "0:00.0"]
}

test "a game waits while the lesson plays, even if that's asked for twice" {
  tab = open_game()
  tab.key_down("w")
  wait(1050ms)
  tab.key_up("w")
  for _ in 0..2 {
    tab.click("Show me how")
    wait(3s)
  }

  tab.click("My turn")
  expect score(tab) == ["0 / 24", "0:01.0"] and not tab.is_visible("My turn")
}

// Makes one short dash on the Clover, which ends in a paddle, and then asks for the lesson.
fn open_lesson_from_clover() -> BrowserTab {
  tab = open_page()
  pick_pond(tab, :clover)
  tab.key_down("space")
  wait(500ms)
  tab.key_up("space")
  wait(3s)
  expect score(tab) == ["0 / 48", "0:02.3"]
  tab.click("Show me how")
  wait(500ms)
  tab
}

test "starting again during the lesson starts the Clover that was being played" {
  tab = open_lesson_from_clover()
  tab.click("Start this pond again")
  expect score(tab) == ["0 / 48", "0:00.0"]
  expect tab.is_visible("The Clover") and not tab.is_visible("My turn")
}

test "taking my turn brings the Clover back as it was" {
  tab = open_lesson_from_clover()
  tab.click("My turn")
  expect score(tab) == ["0 / 48", "0:02.3"] and tab.is_visible("The Clover")
}

test "on any pond, no button takes the lesson's pond for the player's" {
  set_time_limit(2m)
  level = each(Level.all)
  tab = open_page()
  pick_pond(tab, level)
  for button in ["My turn", "Start this pond again"] {
    tab.click("Show me how")
    tab.click("Pick a pond")
    expect tab.texts(css(`[aria-current="true"] strong`)) == [level.title]
    tab.click("Back to the game")
    tab.click(button)
    expect tab.texts(css("h1 small")) == [level.title] and not tab.is_visible("My turn")
  }
}

test "a tap of Space ends the lesson, and costs no dunking" {
  tab = open_page()
  tab.key_down("space")
  wait(100ms)
  tab.key_up("space")
  wait(3s)
  expect score(tab) == ["0 / 24", "0:00.0"] and not tab.is_visible("My turn")
  expect advice(tab).starts_with("Press and hold on the water")
}

test "a browser's shortcut or a right click leaves the lesson playing, and a plain W ends it" {
  tab = open_page()
  for (modifier, key) in [("ctrl", "w"), ("alt", "w"), ("meta", "up")] {
    hold_shortcut(tab, modifier, key)
  }

  right_click_water(tab)
  wait(1s)
  expect tab.is_visible("My turn") and score(tab)[1] != "0:00.0"
  tab.press("w")
  expect not tab.is_visible("My turn")
}

// Everything that can start a dash.
type Press = space | up | w | mouse | finger

fn Press.make(self, tab: BrowserTab) {
  match self {
    :mouse => {
      point_at(tab, origin)
      tab.pointer_down()
    }
    :finger => tab.finger_down(canvas, 300, 270)
    else => tab.key_down(@name)
  }
}

fn Press.hold(self, tab: BrowserTab, time: Duration) {
  if self is :mouse | :finger { wait(time) } else { keep_holding(tab, @name, time) }
}

fn Press.release(self, tab: BrowserTab) {
  match self {
    :mouse => tab.pointer_up()
    :finger => tab.finger_up()
    else => tab.key_up(@name)
  }
}

const let_go = "Let go, then press again to dash."

test "whatever press ends the lesson, it starts no dash, and the next one does" {
  set_time_limit(2m)
  press = each(Press.all)
  tab = open_page()
  press.make(tab)
  press.hold(tab, 3s)
  expect score(tab) == ["0 / 24", "0:00.0"] and not tab.is_visible("My turn")
  expect advice(tab) == let_go
  press.release(tab)
  expect advice(tab).starts_with("Press and hold on the water")
  press.make(tab)
  wait(550ms)
  expect score(tab)[1] == "0:00.5"
}

test "a new press dashes even while the one that ended the lesson is held" {
  set_time_limit(2m)
  (first, second) = each((Press.space, Press.w), (Press.w, Press.mouse), (Press.finger, Press.up))
  tab = open_page()
  first.make(tab)
  first.hold(tab, 500ms)
  second.make(tab)
  wait(550ms)
  expect score(tab)[1] == "0:00.5" and advice(tab) != let_go
}

type Distraction = steering | press_on_land | starting_again | menu

test "nothing else that's pressed turns the key that ended the lesson into a dash" {
  set_time_limit(2m)
  tab = open_page()
  Press.w.make(tab)
  match each(Distraction.all) {
    :steering => tab.press("left")
    :press_on_land => {
      point_at(tab, point(-600, 0))
      tab.pointer_down()
      tab.pointer_up()
    }
    :starting_again => tab.click("Start this pond again")
    :menu => pick_pond(tab, :soap_dish)
  }

  Press.w.hold(tab, 500ms)
  expect score(tab)[1] == "0:00.0" and advice(tab) == let_go
}

test "a press on the land that ends the lesson needs no advice until it's dragged onto the water" {
  tab = open_page()
  point_at(tab, point(-600, 0))
  tab.pointer_down()
  wait(200ms)
  expect advice(tab).starts_with("Press and hold on the water")
  point_at(tab, origin)
  wait(500ms)
  expect score(tab)[1] == "0:00.0" and advice(tab) == let_go
}

// Dashes for half a second, lets go for a while, and then asks for the lesson.
fn open_lesson_after_letting_go(time: Duration) -> BrowserTab {
  tab = open_game()
  tab.key_down("w")
  wait(500ms)
  tab.key_up("w")
  wait(time)
  tab.click("Show me how")
  tab
}

test "a press that ends the lesson while the lizard paddles starts no dash on landing" {
  tab = open_lesson_after_letting_go(700ms)
  Press.w.make(tab)
  Press.w.hold(tab, 3s)
  expect score(tab)[1] == "0:02.4" and advice(tab) == let_go
}

test "a press that ends the lesson while the lizard sprints keeps it from sinking" {
  tab = open_lesson_after_letting_go(50ms)
  Press.w.make(tab)
  Press.w.hold(tab, 1s)
  expect advice(tab).starts_with("Loop wide")
}

test "a new press that's made while paddling, and held, starts a dash on landing" {
  tab = open_lesson_after_letting_go(700ms)
  tab.click("My turn")
  Press.w.make(tab)
  expect advice(tab).starts_with("Slow down and you sink!")
  Press.w.hold(tab, 2s)
  expect advice(tab).starts_with("Loop wide")
}
