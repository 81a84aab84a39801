import ../helpers { at }

const center = at(0.0, -3.8)
const open_sky = Surroundings { crosses: [], spared: [], auroras: [], clutter: [] }

// Each of these is on every place that the label has on one side of the ring.
const above = Patch { middle: at(0.0, -5.1), padding: 0.3 }
const below = Patch { middle: at(0.0, -2.5), padding: 0.3 }
const left = Patch { middle: at(-1.9, -3.8), padding: 0.1 }
const right = Patch { middle: at(1.9, -3.8), padding: 0.1 }

fn way_in(sky: Surroundings) -> Vector { Flag.beside(center, 0.45, sky).way }

test "the flag goes away from the planet, or else on whichever side is clear" {
  expect way_in(open_sky) == at(0.0, -1.0)
  expect way_in(Surroundings { ..open_sky, crosses: [above, left, right] }) == at(0.0, 1.0)
  expect way_in(Surroundings { ..open_sky, spared: [above, below, left] }) == at(1.0, 0.0)
  expect way_in(Surroundings { ..open_sky, auroras: [above, below, right] }) == at(-1.0, 0.0)
}

test "the flag covers an aurora only if its words would be spoiled on every other side" {
  sky = Surroundings { ..open_sky, crosses: [above, left], auroras: [below] }
  expect way_in(Surroundings { ..sky, clutter: [right, right] }) == at(1.0, 0.0)
  expect way_in(Surroundings { ..sky, spared: [right] }) == at(0.0, 1.0)
}
