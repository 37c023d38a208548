import test_tabs { wait }
import ./helpers/games { seats_for }
import ./helpers/setups { InstantWin }
import ./helpers/tabs { open_page, pick_pond }

test "winning the last pond completes the prank"
    with test_tabs, Setup = InstantWin { seats: seats_for([10; 6]) } {
  tab = open_page()
  pick_pond(tab, :lazy_susan)
  wait(3s)
  expect tab.is_visible("All 60 aboard in 0:00.0.") and tab.is_visible("That’s your best!")
  expect tab.is_visible("That was the last pond. The prank is complete!")
  tab.click("All the ponds")
  expect tab.is_visible("Best 0:00.0")
}
