// The best time on each pond, in tenths of a second.
import json { Json }
import ./levels { Level }

pub data Records { best_tenths: Map<Text, Size> = Map() }
pub Records is Json

pub fn Records.best(self, level: Level) -> Size? { @best_tenths.get(level.name) }

pub fn Records.add(edit self, level: Level, tenths: Size) {
  claim @best(level) == min(tenths, (old @best(level)) else tenths)
  claim every name, best in old @best_tenths {
    name == level.name or @best_tenths.get(name) == best
  }

  @best_tenths[level.name] = min(tenths, @best(level) else tenths)
}

// Where someone who comes back picks up.
pub fn Records.first_unwon(self) -> Level {
  Level.all.first_where(level => @best(level) is none) else :soap_dish
}

test "only a quicker win replaces a best time" {
  var records = Records {}
  for tenths in [500, 420, 610] { records.add(:soap_dish, tenths) }
  expect records.best(:soap_dish) == 420 and records.first_unwon() == :jelly_bean
}
