// Checks each way of leaving the lesson.
import test_tabs { BrowserTab, css, wait }
import ./rules/levels { Level }
import ./tabs { advice, open_page, pick_pond, score }

with test_tabs

// Makes one short dash on the Clover, which ends in a paddle, and then asks for the lesson.
fn open_lesson_from_clover() -> BrowserTab {
  tab = open_page()
  pick_pond(tab, :clover)
  tab.key_down("space")
  wait(500ms)
  tab.key_up("space")
  wait(3s)
  expect score(tab) == ["0 / 48", "0:02.3"]
  tab.click("Show me how")
  wait(500ms)
  tab
}

test "starting again during the lesson starts the Clover that was being played" {
  tab = open_lesson_from_clover()
  tab.click("Start this pond again")
  expect score(tab) == ["0 / 48", "0:00.0"]
  expect tab.is_visible("The Clover") and not tab.is_visible("My turn")
}

test "taking my turn brings the Clover back as it was" {
  tab = open_lesson_from_clover()
  tab.click("My turn")
  expect score(tab) == ["0 / 48", "0:02.3"] and tab.is_visible("The Clover")
}

test "on any pond, no button takes the lesson's pond for the player's" {
  set_time_limit(2m)
  level = each(Level.all)
  tab = open_page()
  pick_pond(tab, level)
  for button in ["My turn", "Start this pond again"] {
    tab.click("Show me how")
    tab.click("Pick a pond")
    expect tab.texts(css(`[aria-current="true"] strong`)) == [level.title]
    tab.click("Back to the game")
    tab.click(button)
    expect tab.texts(css("h1 small")) == [level.title] and not tab.is_visible("My turn")
  }
}

test "a tap of Space ends the lesson, and costs no dunking" {
  tab = open_page()
  tab.key_down("space")
  wait(100ms)
  tab.key_up("space")
  wait(3s)
  expect score(tab) == ["0 / 24", "0:00.0"] and not tab.is_visible("My turn")
  expect advice(tab).starts_with("Press and hold on the water")
}
