import test_tabs { css, wait }
import ./helpers { at }
import ./vector { Vector }
import ./visitor { bars, color_at, hints, is_marked, is_pink, one_magnet, status, visit }
import ./world { Side }

with test_tabs

// Each puff's pink aurora is 86.0° from the horizontal on one planet, and -42.8° on the other.
test "the opening misfits are listed, and the marker is on the worst" {
  tab = visit(one_magnet)
  expect bars(tab) == ["129° 1", "129° 2", "180° A"]
  expect tab.texts(css(".worst .tag")) == ["A"]
  expect status(tab)
    == "Your planet fits 0 of 3 observations. Worst fit: Compass A's needle is 180° off."
  expect is_marked(tab, :mystery, at(0.0, 4.2)) and is_marked(tab, :yours, at(0.0, 4.2))
  expect not is_marked(tab, :yours, at(4.2, 0.0))
}

test "your planet shows where the mystery planet's auroras and needle are" {
  tab = visit(one_magnet)
  wait(250ms)
  expect is_pink(color_at(tab, :yours, at(0.2, 2.85)))
  expect visitor.is_green(color_at(tab, :yours, at(2.81, -0.5)))
  expect is_pink(color_at(tab, :yours, at(0.0, 4.72)))

  // Puff 1 is on a circle of radius 2.586 round (2.561, 2), which is drawn as a dashed line.
  dashes = List.filled_by(6, i => at(2.561, 2.0) + Vector.polar(F64(i) * 0.016, 2.586))
  expect dashes.any(point => color_at(tab, :yours, point).r > 120)
}

test "a hint rings the hidden magnet's spot on both planets, and is counted in the verdict" {
  tab = visit(one_magnet)
  expect color_at(tab, :yours, at(0.55, 2.0)).b < 100
  tab.click("Hint")
  wait(250ms)
  expect color_at(tab, :mystery, at(0.55, 2.0)).b > 220
    and color_at(tab, :yours, at(0.55, 2.0)).b > 220
  expect tab.is_disabled("Hint") and not visitor.shows_magnet(tab, :mystery, at(0.0, 2.0), 90.0)
  visitor.solve_one_magnet(tab)
  tab.click("Reveal")
  expect status(tab).starts_with("You found the magnet, with 1 hint!")
}

test "an arc runs from your worst aurora to where it should be" {
  tab = visit(one_magnet)
  visitor.drag_through(tab, :yours, [at(0.0, -0.8), at(0.0, 2.0)])
  wait(250ms)
  on_track = [20.0, 65.0, 115.0].map(
    degrees => color_at(tab, :yours, Vector.polar(degrees.to_radians(), 2.73))
  )
  expect on_track.map(color => color.r > 180 and color.g > 130) == [false, true, false]
}

test "a bar is full at 180°, and half full at about 45°" {
  tab = visit(one_magnet)
  expect tab.bounding_boxes(css(".track span")).map(bar => bar.height.round()) == [37.0, 37.0, 44.0]
  visitor.drag_through(tab, :yours, [at(0.0, -0.8), at(0.0, 2.0)])
  wait(1s)
  expect tab.bounding_boxes(css(".track span")).map(bar => bar.height.round()) == [22.0, 22.0, 3.0]
}

test "Reveal can be pressed after the pointer has rested on Hint" {
  tab = visit(one_magnet)
  tab.hover("Hint")
  wait(1s)
  tab.click("Reveal")
  expect tab.is_visible("Reveal the magnets already?")
}

test "streams that end in different ways are measured, and the marker goes by that" {
  tab = visit(visitor.two_magnets)
  expect bars(tab) == ["133° 1", "64° 2", "85° A"]
  expect status(tab)
    .ends_with("Puff 1's pink stream lands on the mystery planet, but flies off on yours.")
  visitor.remove(tab, "Puff 1")
  expect tab.texts(css(".worst .tag")) == ["A"]
}

test "a stream that fades just where yours flies off is 3° off, and doesn't fit" {
  tab = visit(visitor.three_magnets)
  visitor.remove_opening_probes(tab)
  for (from, to, turns) in [
    (at(-1.0, 0.0), at(-2.0, 0.0), 1),
    (at(1.0, 0.0), at(2.0, 1.0), 6),
    (at(0.0, 0.0), at(-1.0, 2.0), 5),
  ] {
    visitor.drag_through(tab, :yours, [from, to])
    for _ in 0..turns { tab.press("r") }
  }

  visitor.tap(tab, :mystery, at(-5.5, 5.0))
  expect bars(tab) == ["3° 1"] and tab.count(css(".bars .fits")) == 0
  expect status(tab)
    .ends_with("Puff 1's green stream fades out on the mystery planet, but flies off on yours.")
}

test "a compass that feels only one planet's field takes the marker from a stream that fades" {
  tab = visit(one_magnet)
  visitor.remove_opening_probes(tab)
  visitor.tap(tab, :mystery, at(0.0, -4.05))
  expect bars(tab) == ["54° 1"]
  tab.click("Compass")
  visitor.tap(tab, :mystery, at(0.0, -5.4))
  expect bars(tab) == ["54° 1", "180° A"]
  expect Side.all.all(side => is_marked(tab, side, at(0.0, -5.4)))
}

test "a double click or a double tap on Hint gives one hint" {
  tab = visit(visitor.three_magnets)
  tab.double_click("Hint")
  expect hints(tab) == 1
  wait(1s)
  for _ in 0..2 { tab.tap("Hint") }
  expect hints(tab) == 2
}
