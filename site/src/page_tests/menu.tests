// Checks the pond menu.
import test_tabs { css, wait }
import ../helpers/tabs { open_game, open_page, score }

with test_tabs

test "the menu pauses a dash, and the keys work on the pond that's picked" {
  tab = open_game()
  tab.key_down("w")
  wait(550ms)
  tab.click("Pick a pond")
  wait(2s)
  tab.key_up("w")
  expect score(tab) == ["0 / 24", "0:00.5"]
  tab.click(css(".choices strong", text: "The Lazy Susan"))
  tab.key_down("space")
  wait(350ms)
  expect score(tab) == ["0 / 60", "0:00.3"]
}

test "after the menu is closed, Space sprints" {
  tab = open_game()
  tab.click("Pick a pond")
  tab.press("escape")
  tab.key_down("space")
  wait(350ms)
  expect score(tab)[1] == "0:00.3"
}

test "the menu's pictures show each pond's pads" {
  tab = open_page()
  tab.click("Pick a pond")
  counts =
    [1, 2, 3, 4, 5].map(at => tab.bounding_boxes(css(".choices > :nth-child({at}) .pad")).size)
  expect counts == [2, 3, 3, 4, 4]
}
