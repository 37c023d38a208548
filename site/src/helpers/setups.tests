// Ways for a page test to open a pond, in place of the usual one.
import ../rules/caiman { Seat }
import ../rules/levels { Level, Opening }
import ../setup { Setup }
import ./games { about_to_win }

// Whichever pond is picked is won at once, with a froglet on each of `seats`.
pub data InstantWin { seats: List<Seat> }

pub InstantWin is Setup {
  fn opening_of(self, level: Level) -> Opening { about_to_win(level.caiman(), @seats) }
}

// Whichever pond is picked opens like this.
pub data FixedSetup { opening: Opening }

pub FixedSetup is Setup {
  fn opening_of(self, level: Level) -> Opening { @opening }
}
