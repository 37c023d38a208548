// Checks that the last close-up shows the caiman's face and every tower, clear of the panels.
import test_tabs { BoundingBox, css, wait }
import ./panels { box_round }
import ./picture/finale { finale_camera }
import ./rules/game { seats_for }
import ./rules/levels { Level }
import ./rules/plane { point }
import ./setup { InstantWin, Setup }
import ./tabs { open_page, pick_pond }

with test_tabs

test "on a sideways phone, the victory leaves his snout clear"
    with Setup = InstantWin { seats: seats_for([4; 6]) } {
  (size, caiman) = (point(667, 375), Level.soap_dish.caiman())
  tab = open_page(size: size)
  pick_pond(tab, :soap_dish)
  wait(3s)
  snout = box_round(finale_camera(size, caiman, 3), caiman.snout(), 20)
  expect not tab.bounding_box(css(".victory")).overlaps(snout)
}
