import test_tabs { wait }
import ./helpers/games { about_to_win, seats_for }
import ./rules/caiman { Seat }
import ./tabs { open_page, pick_pond }

// Whichever pond is picked is won at once, with a froglet on each of `seats`.
pub data InstantWin { seats: List<Seat> }

pub InstantWin is Setup {
  fn opening_of(self, level: Level) -> Opening { about_to_win(level.caiman(), @seats) }
}

// Whichever pond is picked opens like this.
pub data FixedSetup { opening: Opening }

pub FixedSetup is Setup {
  fn opening_of(self, level: Level) -> Opening { @opening }
}

test "winning the last pond completes the prank"
    with test_tabs, Setup = InstantWin { seats: seats_for([10; 6]) } {
  tab = open_page()
  pick_pond(tab, :lazy_susan)
  wait(3s)
  expect tab.is_visible("All 60 aboard in 0:00.0.") and tab.is_visible("That’s your best!")
  expect tab.is_visible("That was the last pond. The prank is complete!")
  tab.click("All the ponds")
  expect tab.is_visible("Best 0:00.0")
}
