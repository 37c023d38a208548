test "a tower fades only before a swimmer" {
  swimmer = Froglet { place: origin }
  sitter = Froglet { place: origin, doing: :aboard(Perch { seat: 0, level: 0 }) }
  expect opacity_at(point(0, each(0.0, 30.0)), [sitter, swimmer]) == 0.2
  expect opacity_at(point(0, 50), [swimmer]) == 1.0 and opacity_at(origin, [sitter]) == 1.0
}
