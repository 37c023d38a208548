// How a pond is set out for the player. It's a port so that a page test can start near a win.
import ./rules/levels { Level, Opening }

pub port Setup {
  opening_of(level: Level) pure -> Opening
}

pub data UsualSetup {}

pub UsualSetup is Setup {
  fn opening_of(self, level: Level) -> Opening { level.opening() }
}
