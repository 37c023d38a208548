import ./lesson { Lesson }
import ./rules/game { after_footfall_at, longest_step }
import ./rules/stamps { loaded_game }

test "in the lesson, each froglet that takes off is heard to come down once" {
  var game = Game(:soap_dish), lesson = Lesson {}, heard = List<Happening>()
  while not lesson.is_over() {
    before = game
    game.step(lesson.steer(before, longest_step), longest_step)
    heard.append(happenings_between(before, game))
  }

  boardings = heard.count(happening => happening is :board(_))
  expect boardings == game.crowd.count_aboard()
  expect heard.count(happening => happening is :pop(_) | :fling)
    == boardings + heard.count(happening => happening is :plop(_) | :settle)
  expect not heard.any(happening => happening is :dunk(_) | :wake)
}

test "a stamp is heard once, loaded or not, and makes no splash" {
  sitting = each(0, 2)
  before = loaded_game(:soap_dish, [0; 6], [sitting])
  after = after_footfall_at(before, before.crowd.pond.pads[0])
  expect happenings_between(before, after)
    == [Happening.stamp] + List.filled(sitting, Happening.fling)
  expect happenings_between(after, after) == []
}
