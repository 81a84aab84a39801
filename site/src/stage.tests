import test_tabs { wait }
import ./helpers { at }
import ./picture { cross_at }
import ./visitor { aurora_at, one_magnet, shows_needle, visit }

with test_tabs

// A lone magnet's field lines are circles through its poles. These bearings are where the circle
// through puff 1, at (4.2, 0), meets the ground.
test "each planet's auroras light up where its own field line comes down" {
  tab = visit(one_magnet)
  expect aurora_at(tab, :yours, 42.8) == "none"
  wait(4s)
  expect aurora_at(tab, :mystery, -10.0) == "green" and aurora_at(tab, :mystery, 86.0) == "pink"
  expect aurora_at(tab, :yours, 42.8) == "green" and aurora_at(tab, :yours, -42.8) == "pink"
  expect aurora_at(tab, :mystery, -42.8) == "none" and aurora_at(tab, :yours, -10.0) == "none"
}

test "each planet's needle points away from its own north pole" {
  tab = visit(one_magnet)
  wait(2s)
  expect shows_needle(tab, :mystery, at(0.0, 4.2), 90.0)
  expect shows_needle(tab, :yours, at(0.0, 4.2), -90.0)
  expect not shows_needle(tab, :yours, at(0.0, 4.2), 90.0)
}

test "with reduced motion, the auroras are there at once and don't move" {
  tab = visit(one_magnet)
  tab.set_reduced_motion(true)
  wait(750ms)
  expect aurora_at(tab, :mystery, 86.0) == "pink"
  before = visitor.color_at(tab, :yours, at(2.7, 2.4))
  wait(750ms)
  expect visitor.color_at(tab, :yours, at(2.7, 2.4)) == before
}

// The hidden magnet's field is too weak from 6.94 above it, and yours isn't.
test "a puff where the field is too weak shows a white cross, on that planet only" {
  tab = visit(one_magnet)
  visitor.tap(tab, :mystery, at(0.0, -5.4))
  wait(2s)
  expect cross_at(tab, :mystery, at(0.0, -5.4)) == :white
  expect cross_at(tab, :yours, at(0.0, -5.4)) == :light_gray
}

test "a stream that fades on its way ends at a cross" {
  tab = visit(one_magnet)
  visitor.tap(tab, :mystery, at(0.0, -3.55))
  wait(2s)
  expect cross_at(tab, :mystery, at(0.0, -4.95)) == :white
  expect cross_at(tab, :yours, at(0.0, -4.95)) == :gray
}

// The stream goes straight up in steps of 0.1, so from either height it stops at 4.95.
test "the outline of a stream that fades ends at a cross, even by the marker's ring" {
  for (height, is_marked) in [(3.55, false), (4.05, true)] {
    tab = visit(one_magnet)
    if is_marked { visitor.remove_opening_probes(tab) }
    expect cross_at(tab, :yours, at(0.0, -4.95)) == :nothing
    visitor.tap(tab, :mystery, at(0.0, -height))
    wait(2s)
    expect visitor.is_marked(tab, :yours, at(0.0, -height)) == is_marked
    expect cross_at(tab, :yours, at(0.0, -4.95)) == :gray
    expect cross_at(tab, :mystery, at(0.0, -4.95)) == :white
  }
}

// Planet 568 hides planet 1's magnet the other way up, so it's the green stream that fades.
test "a green stream and its outline end at crosses too" {
  tab = visit("/?magnets=1&planet=568")
  visitor.tap(tab, :mystery, at(0.0, -3.55))
  wait(2s)
  expect cross_at(tab, :mystery, at(0.0, -4.95)) == :white
  expect cross_at(tab, :yours, at(0.0, -4.95)) == :gray
}

test "the outline of a stream that fades at once is a cross, and the puff's tag makes way" {
  tab = visit(one_magnet)
  visitor.tap(tab, :mystery, at(2.0, -5.3))
  wait(2s)
  expect cross_at(tab, :yours, at(2.0, -5.3)) == :light_gray
  expect visitor.color_at(tab, :yours, at(1.47, -4.92)).r > 220
}

// With your magnet at the top, the bottom of the sky is too far from it.
test "your planet's own stream ends at a cross where your field is too weak" {
  tab = visit(one_magnet)
  visitor.remove(tab, "Compass A")
  visitor.drag_through(tab, :yours, [at(0.0, 0.0), at(0.0, -2.0)])
  visitor.tap(tab, :mystery, at(0.0, 3.55))
  wait(2s)
  expect cross_at(tab, :yours, at(0.0, 4.95)) == :white
  expect cross_at(tab, :mystery, at(0.0, 4.95)) == :nothing
}

test "a stream that fades on both planets gets the bright cross on yours too" {
  tab = visit(one_magnet)
  visitor.solve_one_magnet(tab)
  visitor.tap(tab, :mystery, at(0.0, -3.55))
  wait(2s)
  expect cross_at(tab, :yours, at(0.0, -4.95)) == :white
}

test "a compass where the field is too weak shows a cross in place of its needle" {
  tab = visit(one_magnet)
  tab.click("Compass")
  visitor.tap(tab, :mystery, at(0.0, -5.4))
  wait(2s)
  expect cross_at(tab, :mystery, at(0.0, -5.4)) == :white
  expect shows_needle(tab, :yours, at(0.0, -5.4), -90.0)
}

test "a stream that leaves the sky ends at an arrow" {
  tab = visit(one_magnet)
  visitor.tap(tab, :mystery, at(0.0, 5.0))
  wait(2s)
  expect visitor.is_green(visitor.color_at(tab, :mystery, at(0.13, 5.75)))
  expect not visitor.is_green(visitor.color_at(tab, :yours, at(0.13, 5.75)))
}

test "the ring round a selected probe doesn't strike through the cross of a stream" {
  tab = visit(one_magnet)
  visitor.tap(tab, :mystery, at(0.0, -3.55))
  tab.click("Compass")
  visitor.tap(tab, :mystery, at(0.5, -4.95))
  wait(2s)
  expect cross_at(tab, :mystery, at(0.0, -4.95)) == :white
  expect cross_at(tab, :yours, at(0.0, -4.95)) == :gray
}
