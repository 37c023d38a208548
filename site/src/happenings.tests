import ./lesson { Lesson }
import ./rules/game { longest_step }

test "in the lesson, each froglet that pops is heard to come down once" {
  var game = Game(:soap_dish), lesson = Lesson {}, heard = List<Happening>()
  while not lesson.is_over() {
    before = game
    game.step(lesson.steer(before, longest_step), longest_step)
    heard.append(happenings_between(before, game))
  }

  boardings = heard.count(happening => happening is :board(_))
  expect boardings == game.crowd.count_aboard()
  expect heard.count(happening => happening is :pop(_))
    == boardings + heard.count(happening => happening is :plop(_) | :settle)
  expect not heard.any(happening => happening is :dunk(_) | :wake)
}
