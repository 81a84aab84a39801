import test_tabs { BoundingBox, css }
import ./grid
import ./helpers { at }
import ./visitor {
  bars, canvas, color_at, descriptions, is_marked, press_all, shows_magnet, status, storm_reading,
  trend, two_magnets, visit, visit_desktop,
}
import ./world { Side }

with test_tabs

test "your magnets are drawn, and the hidden ones aren't" {
  tab = visit(two_magnets)
  expect tab.texts(css("h2")) == ["Mystery planet 1", "Your planet"]
  expect shows_magnet(tab, :yours, at(0.0, 0.0), -90.0)
  expect shows_magnet(tab, :yours, at(-1.0, 0.0), -90.0)
  expect not shows_magnet(tab, :mystery, at(0.0, 1.0), -135.0)
  expect not shows_magnet(tab, :mystery, at(0.0, 0.0), -90.0)
}

test "nothing is drawn in either planet that depends on where the hidden magnets are" {
  // These points are on the magnet that planet 1 hides, and on its outline. Planet 7's is far away.
  (first, other) = (visit("/?magnets=1&planet=1"), visit("/?magnets=1&planet=7"))
  for side in Side.all {
    for point in [at(0.12, 1.7), at(0.22, 1.75), at(0.22, 2.1)] {
      expect color_at(first, side, point) == color_at(other, side, point)
    }
  }
}

test "before the reveal, no point of the grid gives away whether it hides a magnet" {
  // The offsets are on a bar, or on its outline. No aurora has lit the ground yet.
  (first, other) = (visit("/?magnets=4&planet=1"), visit("/?magnets=4&planet=2"))
  test_tabs.wait(250ms)
  for side in Side.all {
    for spot in grid.all_spots {
      for offset in [at(0.0, 0.0), at(0.12, 0.12), at(-0.22, -0.22)] {
        point = spot.position() + offset
        expect color_at(first, side, point) == color_at(other, side, point)
      }
    }
  }
}

test "the page fits a phone, a laptop and a low window, with every probe out" {
  tab = visit(two_magnets)
  for _ in 0..6 { tab.press("p") }
  for _ in 0..4 { tab.press("c") }
  expect_fit_in_any_window(tab)
  tab.press("s")
  expect_fit_in_any_window(tab)
}

fn expect_fit_in_any_window(tab: test_tabs.BrowserTab) {
  for (width, height) in [(340, 700), (760, 1000), (960, 700), (1280, 800), (1366, 640)] {
    tab.resize(width, height)
    expect not tab.overflows_horizontally(css("html"))
      and not tab.overflows_horizontally(css(".readout"))
    (mystery, yours) = (tab.bounding_box(canvas(:mystery)), tab.bounding_box(canvas(:yours)))
    expect (mystery.y == yours.y) == (width > 740)
    readout = tab.bounding_box(css(".readout"))
    if width >= 1280 { expect readout.y + readout.height <= F64(height) }
  }
}

test "a visitor who presses things at random breaks nothing" {
  set_time_limit(120s)

  visit(two_magnets).run_random_steps(40)
}

test "no tooltip covers a button, in any layout" {
  set_time_limit(120s)

  tab = visit(two_magnets)
  tab.press("p")  // This enables Remove and Undo.
  tips = ["How it works", "5 left", "4 left", "Remove", "Turn left", "Turn right", "Shows"]
  expect tab.count(css("[data-tip]")) == tips.size

  var covering = List<Text>()
  for (width, height) in [(340, 1200), (760, 1000), (1280, 800), (1366, 640)] {
    tab.resize(width, height)
    for tip in tips {
      tab.hover(css("[data-tip^='{tip}']"))
      test_tabs.wait(500ms)
      box = tab.bounding_box(test_tabs.role(:tooltip))
      middles = tab.bounding_boxes(css("button")).map(it => BoundingBox {
        x: it.x + it.width / 2.0,
        y: it.y + it.height / 2.0,
        width: 1.0,
        height: 1.0,
      })

      if middles.any(middle => middle.overlaps(box)) { covering.push("{tip} at {width}") }
      tab.press("escape")
    }
  }

  expect covering == []
}

test "the round in README.md goes as it's shown there" {
  tab = visit_desktop("/?magnets=1&planet=1")
  expect bars(tab) == ["129° 1", "129° 2", "180° A"] and is_marked(tab, :mystery, at(0.0, 4.2))
  expect status(tab)
    == "Your planet fits 0 of 3 observations. Worst fit: Compass A's needle is 180° off."
  tab.press("s")
  expect bars(tab)[3..] == ["144°"] and descriptions(tab)[0].contains("strongest pink at 6 o'clock")
  press_all(tab, "down down")
  expect trend(tab) == "Colder" and storm_reading(tab) == "180°"
  for degrees in [167, 131, 74, 0] {
    tab.press("r")
    expect trend(tab) == "Warmer" and storm_reading(tab) == "{degrees}°"
  }

  expect status(tab).starts_with("All 4 observations fit.") and tab.count(css(".worst.fits")) == 1
  tab.click("Reveal")
  expect status(tab).starts_with("You found the magnet!") and tab.is_enabled("Try 2 magnets")
}
