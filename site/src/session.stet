// The game that's being played.
import ./rules/game { Game }

pub var game = Game(:soap_dish)
