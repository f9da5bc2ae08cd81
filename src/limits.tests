const film = Span(0s, 600s)
const ads = [Span(400s, 430s), Span(100s, 130s)]

test "the first section ahead stops a seek at its start" {
  expect reachable(film, [], 50s) == film
  expect reachable(film, ads, 50s) == Span(0s, 100s)
  expect reachable(film, ads, 130s) == Span(0s, 400s)
  expect reachable(film, ads, 430s) == film
}

test "inside a section, the only way is back" {
  origin = each(100s, 115s, 130s - 1us)
  expect reachable(film, ads, origin) == Span(0s, origin)
}

test "an empty section stops nothing" { expect reachable(film, [Span(100s, 100s)], 50s) == film }

test "only what's left in the window of a section has to be watched" {
  expect reachable(Span(110s, 600s), ads, 50s) == Span(110s, 110s)
  expect reachable(Span(130s, 600s), ads, 50s) == Span(130s, 400s)
}

test "a live window expires from its start, down to its last moment" {
  expect unexpired(film, 10s) == Span(10s, 600s)
  expect unexpired(film, 1h) == Span(600s, 600s)
  expect unexpired(film, -1s) == film
}
