import test_tabs { wait }
import ./helpers { at }
import ./visitor { aurora_at, one_magnet, shows_needle, visit }

with test_tabs

// A lone magnet's field lines are circles through its poles. These bearings are where the circle
// through puff 1, at (4.2, 0), meets the ground.
test "each planet's auroras light up where its own field line comes down" {
  tab = visit(one_magnet)
  expect aurora_at(tab, :yours, 42.8) == "none"
  wait(4s)
  expect aurora_at(tab, :mystery, -10.0) == "green" and aurora_at(tab, :mystery, 86.0) == "pink"
  expect aurora_at(tab, :yours, 42.8) == "green" and aurora_at(tab, :yours, -42.8) == "pink"
  expect aurora_at(tab, :mystery, -42.8) == "none" and aurora_at(tab, :yours, -10.0) == "none"
}

test "each planet's needle points away from its own north pole" {
  tab = visit(one_magnet)
  wait(2s)
  expect shows_needle(tab, :mystery, at(0.0, 4.2), 90.0)
  expect shows_needle(tab, :yours, at(0.0, 4.2), -90.0)
  expect not shows_needle(tab, :yours, at(0.0, 4.2), 90.0)
}

test "with reduced motion, the auroras are there at once and don't move" {
  tab = visit(one_magnet)
  tab.set_reduced_motion(true)
  wait(750ms)
  expect aurora_at(tab, :mystery, 86.0) == "pink"
  before = visitor.color_at(tab, :yours, at(2.7, 2.4))
  wait(750ms)
  expect visitor.color_at(tab, :yours, at(2.7, 2.4)) == before
}
