import test_tabs { BrowserTab, wait }
import ./helpers { at }
import ./vector { Vector }
import ./visitor { aurora_at, one_magnet, shows_needle, visit }

with test_tabs

// A lone magnet's field lines are circles through its poles. These bearings are where the circle
// through puff 1, at (4.2, 0), meets the ground.
test "each planet's auroras light up where its own field line comes down" {
  tab = visit(one_magnet)
  expect aurora_at(tab, :yours, 42.8) == "none"
  wait(4s)
  expect aurora_at(tab, :mystery, -10.0) == "green" and aurora_at(tab, :mystery, 86.0) == "pink"
  expect aurora_at(tab, :yours, 42.8) == "green" and aurora_at(tab, :yours, -42.8) == "pink"
  expect aurora_at(tab, :mystery, -42.8) == "none" and aurora_at(tab, :yours, -10.0) == "none"
}

test "each planet's needle points away from its own north pole" {
  tab = visit(one_magnet)
  wait(2s)
  expect shows_needle(tab, :mystery, at(0.0, 4.2), 90.0)
  expect shows_needle(tab, :yours, at(0.0, 4.2), -90.0)
  expect not shows_needle(tab, :yours, at(0.0, 4.2), 90.0)
}

test "with reduced motion, the auroras are there at once and don't move" {
  tab = visit(one_magnet)
  tab.set_reduced_motion(true)
  wait(750ms)
  expect aurora_at(tab, :mystery, 86.0) == "pink"
  before = visitor.color_at(tab, :yours, at(2.7, 2.4))
  wait(750ms)
  expect visitor.color_at(tab, :yours, at(2.7, 2.4)) == before
}

// The middle of a cross is white, and it's dark between the arms.
fn shows_dead_end(tab: BrowserTab, side: Side, point: Vector) -> Bool {
  middle = visitor.color_at(tab, side, point)
  between_arms = visitor.color_at(tab, side, point + at(0.0, 0.115))
  min(middle.r, middle.g) > 200 and max(between_arms.r, between_arms.g) < 120
}

// The hidden magnet's field is too weak from 6.94 above it, and yours isn't.
test "a puff where the field is too weak shows a cross, on that planet only" {
  tab = visit(one_magnet)
  visitor.tap(tab, :mystery, at(0.0, -5.4))
  wait(2s)
  expect shows_dead_end(tab, :mystery, at(0.0, -5.4))
  expect not shows_dead_end(tab, :yours, at(0.0, -5.4))
}

test "a stream that fades on its way ends at a cross" {
  tab = visit(one_magnet)
  visitor.tap(tab, :mystery, at(0.0, -3.55))
  wait(2s)
  expect shows_dead_end(tab, :mystery, at(0.0, -4.95))
  expect not shows_dead_end(tab, :yours, at(0.0, -4.95))
}

test "a compass where the field is too weak shows a cross in place of its needle" {
  tab = visit(one_magnet)
  tab.click("Compass")
  visitor.tap(tab, :mystery, at(0.0, -5.4))
  wait(2s)
  expect shows_dead_end(tab, :mystery, at(0.0, -5.4))
  expect shows_needle(tab, :yours, at(0.0, -5.4), -90.0)
}

test "a stream that leaves the sky ends at an arrow" {
  tab = visit(one_magnet)
  visitor.tap(tab, :mystery, at(0.0, 5.0))
  wait(2s)
  expect visitor.is_green(visitor.color_at(tab, :mystery, at(0.13, 5.75)))
  expect not visitor.is_green(visitor.color_at(tab, :yours, at(0.13, 5.75)))
}
