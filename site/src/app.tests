import test_tabs { css }
import ./helpers { at }
import ./visitor { shows_magnet, two_magnets, visit }

with test_tabs

test "your magnets are drawn, and the hidden ones aren't" {
  tab = visit(two_magnets)
  expect tab.texts(css("h2")) == ["Mystery planet 1", "Your planet"]
  expect shows_magnet(tab, :yours, at(0.0, 0.0), -90.0)
  expect shows_magnet(tab, :yours, at(-1.0, 0.0), -90.0)
  expect not shows_magnet(tab, :mystery, at(0.0, 1.0), -135.0)
  expect not shows_magnet(tab, :mystery, at(0.0, 0.0), -90.0)
}
