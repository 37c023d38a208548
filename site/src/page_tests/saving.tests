// Checks what the page keeps between visits.
import test_tabs { css, wait }
import ../helpers/tabs { open_game, open_with_records, score }

with test_tabs

test "someone who comes back skips the lesson, and picks up at the first pond that isn't won" {
  tab = open_with_records(`{"best_tenths": {"soap_dish": 653, "peanut": 1200}}`)
  expect tab.is_visible("The Jelly Bean") and not tab.is_visible("My turn")
  tab.click("Pick a pond")
  expect tab.texts(css(".best"))
    == ["Best 1:05.3", "Still asleep", "Best 2:00.0", "Still asleep", "Still asleep"]
}

test "with every pond won, the page opens on the Soap Dish, with no lesson" {
  tab = open_with_records(
    `{"best_tenths": {"soap_dish": 1, "jelly_bean": 2, "peanut": 3, "clover": 4, "lazy_susan": 5}}`
  )
  wait(2s)
  expect tab.is_visible("The Soap Dish") and not tab.is_visible("My turn")
  expect score(tab) == ["0 / 24", "0:00.0"]
}

test "records that can't be read count as none" {
  expect open_with_records(`{"best_tenths": {"soap_dish": -5}}`).is_visible("My turn")
}

test "the sound stays off once it's turned off" {
  tab = open_game()
  tab.click("Turn the sound off")
  tab.reload()
  tab.click("Turn the sound on")
  expect tab.is_visible("Turn the sound off")
}
