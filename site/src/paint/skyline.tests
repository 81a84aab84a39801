import ../helpers { curtain_of, magnet }
import ../magnets { Magnet }

test "a lone magnet at the center shows plainly, and a shallow one is far taller" {
  expect rays(curtain_of([magnet(0, 0, :up)]))[0].height.is_near(0.52, 0.01)
  expect rays(curtain_of([magnet(0, -2, :down)]))[0].height.is_near(-1.89, 0.01)
}

test "a stronger glow is taller, on any two planets" (first: [Magnet; 4], second: [Magnet; 1]) {
  heights = [curtain_of(first), curtain_of(second)]
    .flat_map(curtain => {
      all = rays(curtain)
      List.filled_by(72, place => (curtain.glow(place), all[place * 4].height))
    })
    .sorted_by(it => it.0)

  for i in 1..heights.size {
    expect (heights[i - 1].0 < heights[i].0) == (heights[i - 1].1 < heights[i].1)
  }
}

test "the curtain stays in the picture, and between its heights at two places" (all: [Magnet; 4]) {
  row = rays(curtain_of(all))
  for i, ray in row {
    (from, to) = (row[i / 4 * 4].height, row[(i / 4 + 1) * 4 % 288].height)
    expect min(from, to) - 1e-12 <= ray.height <= max(from, to) + 1e-12
    expect ray.at(1.15).length() < 6.0
  }
}

test "the folds have every ray that's off the ground, in its own color" (all: [Magnet; 4]) {
  curtain = curtain_of(all)
  drawn = folds(curtain).flat_map(fold => fold.rays.filter(ray => ray.height > 0.0).map(ray => {
    Ray { ..ray, height: if fold.is_pink { ray.height } else { -ray.height } }
  }))

  lit = rays(curtain).filter(ray => ray.height != 0.0)
  expect drawn.size == lit.size and lit.all(ray => drawn.has(ray))
}
