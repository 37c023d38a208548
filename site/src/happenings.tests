import ./helpers/games { after_footfall_at, after_letting_go, loaded_game }
import ./lesson { Lesson }
import ./rules/game { longest_step }
import ./rules/lizard { Controls }

test "in the lesson, each froglet that takes off is heard to come down once" {
  var game = Game(:soap_dish), lesson = Lesson {}, heard = List<Happening>()
  while not lesson.is_over() {
    before = game
    game.step(lesson.steer(before, longest_step), longest_step)
    heard.append(happenings_between(before, game))
  }

  boardings = heard.count(happening => happening is :board(_))
  expect boardings == game.crowd.count_aboard()
  expect heard.count(happening => happening is :pop(_) | :fling)
    == boardings + heard.count(happening => happening is :plop(_) | :settle)
  expect not heard.any(happening => happening is :dunk(_) | :wake)
}

test "a stamp is heard once, loaded or not, and makes no splash" {
  sitting = each(0, 2)
  before = loaded_game(:soap_dish, [0; 6], sitting: [sitting])
  after = after_footfall_at(before, before.crowd.pond.pads[0])
  expect happenings_between(before, after)
    == [Happening.stamp] + List.filled(sitting, Happening.fling)
  expect happenings_between(after, after) == []
}

test "each of a sinking's slaps has a stride's spray and sound, once, where its ring starts" {
  steps_a_frame = each(1, 3, 5)
  var game = after_letting_go(), heard = List<Happening>()
  while game.lizard.is_dunked() {
    before = game
    for _ in 0..steps_a_frame { game.step(Controls {}, longest_step) }
    heard.append(happenings_between(before, game))
  }

  slaps = game.rings.filter(ring => ring.footfall.is_slap())
  expect slaps.size == 3 and heard == slaps.map(ring => Happening.splash(ring.footfall.place))
}
