import ./helpers { at, magnet }

fn pair() -> Magnets { Magnets.of([magnet(0, 0, :up), magnet(1, 0, :left)]) }

test "a second magnet for the same spot is left out" {
  expect Magnets.of([magnet(1, 1, :up), magnet(1, 1, :left)]).all == [magnet(1, 1, :up)]
}

test "a magnet that's dragged onto another takes the nearest free spot" {
  var magnets = pair()
  magnets.move_near(0, at(1.0, 0.1))
  expect magnets.all == [magnet(1, 1, :up), magnet(1, 0, :left)]
}

test "a magnet that's dragged a little stays, and one that's dragged out stops at the edge" {
  var magnets = pair()
  magnets.move_near(0, at(-0.4, 0.3))
  expect magnets == pair()
  magnets.move_near(0, at(-40.0, -39.0))
  expect magnets.all[0] == magnet(-2, -1, :up)
}

test "a magnet hops over another, and stops at the edge" {
  var magnets = pair()
  magnets.hop(0, 1, 0)
  expect magnets.all[0] == magnet(2, 0, :up)
  magnets.hop(0, 1, 0)
  magnets.hop(1, 1, 0)
  expect magnets.all == [magnet(2, 0, :up), magnet(1, 0, :left)]
}

test "a magnet that faces up has its north pole on top" {
  expect magnet(1, 0, :up).north_pole().distance_to(at(1.0, -0.36)) < 1e-12
  expect magnet(1, 0, :up).south_pole().distance_to(at(1.0, 0.36)) < 1e-12
}

// Five points square, without the corners. This doesn't use `all_spots`, which the code does.
fn grid_points() -> List<(Int, Int)> {
  square = List.filled_by(25, i => (i % 5 - 2, i / 5 - 2))
  square.filter(((x, y)) => x.abs() < 2 or y.abs() < 2)
}

fn is_taken(magnets: Magnets, x: Int, y: Int) -> Bool {
  magnets.all.any(it => it.spot.x == x and it.spot.y == y)
}

test "a dragged magnet takes the nearest point that no other has" (
  wanted: [Magnet; 4],
  which: u8,
  x: i8,
  y: i8,
) {
  var magnets = Magnets.of(wanted)
  index = Int(which) % magnets.all.size
  others = Magnets.of(magnets.all[..index] + magnets.all[index + 1..])
  pointer = at(F64(x), F64(y)) / 32.0
  magnets.move_near(index, pointer)

  reached = magnets.all[index].spot.position().distance_to(pointer)
  for (column, row) in grid_points() {
    expect is_taken(others, column, row)
      or reached <= at(F64(column), F64(row)).distance_to(pointer)
  }
}

test "an arrow key takes a magnet to the first free point that way, or leaves it" (
  wanted: [Magnet; 8],
  which: u8,
) {
  before = Magnets.of(wanted)
  index = Int(which) % before.all.size
  from = before.all[index].spot
  for (across, down) in [(1, 0), (-1, 0), (0, 1), (0, -1)] {
    ahead = List.filled_by(4, i => (from.x + across * (i + 1), from.y + down * (i + 1)))
    free = ahead.filter(((x, y)) => grid_points().has((x, y)) and not is_taken(before, x, y))
    var magnets = copy before
    magnets.hop(index, across, down)
    to = magnets.all[index].spot
    expect (Int(to.x), Int(to.y)) == (free.first() else (from.x, from.y))
  }
}

test "a magnet hops right across a full row" {
  var magnets = Magnets.of([-2, -1, 0, 1].map(x => magnet(x, 0, :up)))
  magnets.hop(0, 1, 0)
  expect magnets.all[0] == magnet(2, 0, :up)
}

test "each direction puts the north pole where its words say" {
  for heading in Heading.all {
    pole = magnet(0, 0, heading).north_pole()
    expect (pole.x > 0.2, pole.x < -0.2, pole.y > 0.2, pole.y < -0.2)
      == (
        heading.words.contains("right"),
        heading.words.contains("left"),
        heading.words.contains("down"),
        heading.words.contains("up"),
      )
  }
}
