import ./helpers { at, magnet }

fn pair() -> Magnets { Magnets.of([magnet(0, 0, :up), magnet(1, 0, :left)]) }

test "a second magnet for the same spot is left out" {
  expect Magnets.of([magnet(1, 1, :up), magnet(1, 1, :left)]).all == [magnet(1, 1, :up)]
}

test "a magnet that's dragged onto another takes the nearest free spot" {
  var magnets = pair()
  magnets.move_near(0, at(1.0, 0.1))
  expect magnets.all == [magnet(1, 1, :up), magnet(1, 0, :left)]
}

test "a magnet that's dragged a little stays, and one that's dragged out stops at the edge" {
  var magnets = pair()
  magnets.move_near(0, at(-0.4, 0.3))
  expect magnets == pair()
  magnets.move_near(0, at(-40.0, -39.0))
  expect magnets.all[0] == magnet(-2, -1, :up)
}

test "a magnet hops over another, and stops at the edge" {
  var magnets = pair()
  magnets.hop(0, 1, 0)
  expect magnets.all[0] == magnet(2, 0, :up)
  magnets.hop(0, 1, 0)
  magnets.hop(1, 1, 0)
  expect magnets.all == [magnet(2, 0, :up), magnet(1, 0, :left)]
}

test "a magnet that faces up has its north pole on top" {
  expect magnet(1, 0, :up).north_pole().distance_to(at(1.0, -0.36)) < 1e-12
  expect magnet(1, 0, :up).south_pole().distance_to(at(1.0, 0.36)) < 1e-12
}
