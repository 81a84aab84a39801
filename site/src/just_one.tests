// "Just one" as a visitor meets it: its switch, and which probes it leaves on the planets.
import test_tabs { BrowserTab, TestColor, css, role, wait }
import ./helpers { at }
import ./vector { Vector }
import ./visitor {
  bars, canvas, color_at, drag_through, is_marked, one_magnet, press_all, remove, round_on_show,
  select, tap, trend, visit, visit_by_touch, worst_bar,
}
import ./world { Side }

with test_tabs

fn is_on(tab: BrowserTab) -> Bool { tab.attribute("Just one", "aria-pressed") == "true" }

// Which of the opening probes' places have a probe on them, which must be the same on both planets.
fn showing(tab: BrowserTab) -> Text {
  wait(1s)
  (tag, dial) =
    (TestColor { r: 240, g: 243, b: 255, a: 255 }, TestColor { r: 20, g: 23, b: 58, a: 255 })
  places = [
    ("right", at(4.2, 0.0), tag, 0.15),
    ("left", at(-4.2, 0.0), tag, 0.15),
    ("below", at(0.0, 4.2), dial, 0.28),
  ]
  seen = Side.all.map(side => {
    found = places.filter(((_, middle, color, radius)) => {
      [0.0, 2.0, 4.0].any(
        angle => color_at(tab, side, middle + Vector.polar(angle, radius)) == color
      )
    })

    found.map(it => it.0).join(" ")
  })

  expect seen[0] == seen[1]
  seen[0]
}

test "it needs a selected probe, and then shows only that one until it's pressed again" {
  tab = visit(one_magnet)
  tab.press("o")
  expect tab.is_disabled("Just one") and not is_on(tab) and showing(tab) == "right left below"
  select(tab, "Compass A")
  tab.click("Just one")
  expect is_on(tab) and showing(tab) == "below"
  expect bars(tab) == ["129° 1", "129° 2", "180° A"] and tab.texts(css(".left")) == ["6", "4"]
  tab.click("Just one")
  expect not is_on(tab) and showing(tab) == "right left below"
}

test "a worst fit that's a compass shows in its ring, and a tap there picks it up" {
  for side in Side.all {
    tab = visit(one_magnet)
    select(tab, "Puff 1")
    tab.press("o")
    expect showing(tab) == "right below" and is_marked(tab, side, at(0.0, 4.2))
    tap(tab, side, at(0.0, 4.2))
    expect bars(tab) == ["129° 1", "129° 2", "180° A"] and tab.texts(css(".left")) == ["6", "4"]
    expect is_on(tab) and tab.is_enabled("Remove Compass A") and showing(tab) == "below"
    tab.close()
  }
}

test "a worst fit that's a puff shows in its ring, even a blue one, until the marker moves on" {
  tab = visit(one_magnet)
  press_all(tab, "down down r r r")
  select(tab, "Compass A")
  tab.press("o")
  expect bars(tab) == ["35° 1", "101° 2", "47° A"] and showing(tab) == "left below"
  expect Side.all.all(side => is_marked(tab, side, at(-4.2, 0.0)))
  tab.click("Turn right")
  expect tab.texts(css(".worst.fits .tag")) == ["1"] and showing(tab) == "right below"
}

test "a puff that's left out and isn't marked can't be pressed, though the worst fit shows" {
  tab = visit(one_magnet)
  select(tab, "Puff 1")
  tab.press("o")
  tap(tab, :mystery, at(-4.2, 0.0))
  expect bars(tab) == ["129° 1", "129° 2", "180° A", "129° 3"] and showing(tab) == "left below"
  expect Side.all.all(side => is_marked(tab, side, at(0.0, 4.2)))
}

test "the same one shows while a magnet is moved, and switching is no step for Undo" {
  tab = visit(one_magnet)
  select(tab, "Compass A")
  tab.press("o")
  drag_through(tab, :yours, [at(0.0, 0.0), at(0.0, 2.0)])
  expect showing(tab) == "below" and bars(tab)[2] == "180° A"
  expect visitor.shows_magnet(tab, :yours, at(0.0, 2.0), -90.0)
  tab.click("Undo")
  expect visitor.shows_magnet(tab, :yours, at(0.0, 0.0), -90.0)
  expect is_on(tab) and tab.is_disabled("Undo")
  tab.press("o")
  expect not is_on(tab) and showing(tab) == "right left below"
}

test "the button turns it off with a magnet selected, and the keys still work afterward" {
  tab = visit(one_magnet)
  press_all(tab, "p o m r")
  expect is_on(tab) and showing(tab) == "left" and tab.texts(css(".worst .tag")) == ["2"]
  tab.click("Just one")
  expect tab.is_disabled("Just one") and showing(tab) == "right left below"
  tab.press("p")
  expect visitor.tags(tab) == "12A34"
}

test "a tap where a puff is left out releases a new one, and undoing that turns it off" {
  tab = visit(one_magnet)
  remove(tab, "Compass A")
  tab.click("Storm")
  select(tab, "Puff 1")
  tab.press("o")
  expect showing(tab) == "right"
  tap(tab, :mystery, at(-4.2, 0.0))
  expect showing(tab) == "left" and bars(tab) == ["129° 1", "129° 2", "144°", "129° 3"]
  tab.click("Undo")
  expect not is_on(tab) and showing(tab) == "right left" and visitor.tags(tab) == "12"
}

test "the eraser turns it off, and Undo doesn't turn it on again" {
  tab = visit(one_magnet)
  select(tab, "Compass A")
  tab.press("o")
  tab.click("Remove Compass A")
  expect not is_on(tab) and showing(tab) == "right left"
  tab.click("Undo")
  expect not is_on(tab) and showing(tab) == "right left below"
}

test "a double click turns it on, it isn't work, and a reload or a new round has it off" {
  tab = visit(one_magnet)
  select(tab, "Compass A")
  tab.double_click("Just one")
  expect is_on(tab)
  tab.reload()
  expect not is_on(tab)
  select(tab, "Compass A")
  tab.click("Just one")
  expect is_on(tab)
  tab.click("New planet")
  expect not tab.is_visible(role(:dialog)) and tab.address() != one_magnet and not is_on(tab)
}

test "a key that's held switches it once, whether it's O or on the button" {
  for key in ["o", "enter", "space"] {
    tab = visit(one_magnet)
    select(tab, "Puff 1")
    tab.focus("Just one")
    tab.key_down(key)
    for _ in 0..3 { tab.key_repeat(key) }
    tab.key_up(key)
    expect is_on(tab)
    tab.close()
  }
}

test "switching it changes no bar, message, description or word, before the reveal or after" {
  tab = visit(one_magnet)
  press_all(tab, "s r")
  select(tab, "Puff 1")
  for is_revealed in [false, true] {
    if is_revealed {
      tab.click("Reveal")
      tab.click("Reveal them")
    }

    before = (round_on_show(tab), worst_bar(tab))
    expect trend(tab) == "Warmer"
    for state in [true, false] {
      tab.press("o")
      expect is_on(tab) == state and trend(tab) == "Warmer"
      expect (round_on_show(tab), worst_bar(tab)) == before
    }
  }
}

test "a double tap switches it once" {
  tab = visit_by_touch(one_magnet)
  select(tab, "Puff 1")
  for (gap, state) in [(0s, true), (450ms, true), (1s, false)] {
    wait(gap)
    tab.finger_down("Just one", 15.0, 15.0)
    tab.finger_up()
    expect is_on(tab) == state
  }
}

test "no button overlaps another, a heading or the sky, at any width, with a mouse or a finger" {
  set_time_limit(120s)

  longest_name = "/?magnets=4&planet=8888"
  for tab in [visit(longest_name), visit_by_touch(longest_name)] {
    tab.click("Compass")
    for width in [320, 340, 356, 390, 501, 531, 741, 1018, 1280] {
      tab.resize(width, 900)
      boxes = tab.bounding_boxes(css("button, h1, h2, hgroup p, canvas"))
      for i, box in boxes { expect not boxes[..i].any(it => it.overlaps(box)) }
      expect not tab.overflows_horizontally(css(".mystery h2"))
      expect not tab.overflows_horizontally(css("html"))
    }
  }
}
