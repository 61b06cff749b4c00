import ./helpers { oval_at, through, upright, whole }

expect turns(through([(1000, 2400), (1400, 1600), (1400, 2400), (1800, 1600)])) == [0, 20, 40, 60]
expect turns(through([(0, 1600), (0, 2000), (0, 1950), (0, 2400)])) == [0, 60]

test "a track has its stroke's lengths and turns, and says whether it's a ring" {
  strokes = [oval_at(3000), upright(1000)]
  (oval, stem) = (Track.of(strokes, 0), Track.of(strokes, 1))
  expect oval.is_ring and oval.turns == [0, 20, 40]
  expect not stem.is_ring and stem.whole() == whole(1)
  expect stem.length() == 800.0 and stem.length_of(Span.between(1, 5, 10)) == 200.0
}
