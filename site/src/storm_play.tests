// The storm as a visitor meets it: its switch, its bar and its words.
import test_tabs { BrowserTab, css, role, wait }
import ./helpers { at }
import ./visitor {
  bars, canvas, drag_through, is_marked, one_magnet, press_all, remove, status, storm_reading, tags,
  tap, three_magnets, trend, two_magnets, visit, with_storm_alone, worst_bar,
}
import ./world { Side }

with test_tabs

test "the storm has a bar, and when it fits worst the marker rings the ground" {
  tab = visit(one_magnet)
  tab.click("Storm")
  expect bars(tab) == ["129° 1", "129° 2", "180° A", "144°"]
  expect worst_bar(tab) == "Compass A, 180° off, the worst fit"
  expect tab.texts(css(".left")) == ["6", "4"] and tab.attribute("Storm", "aria-pressed") == "true"
  expect Side.all.all(side => is_marked(tab, side, at(0.0, 4.2)))

  remove(tab, "Compass A")
  expect worst_bar(tab) == "Storm, 144° off, the worst fit"
  expect Side.all.all(side => is_marked(tab, side, at(0.0, 3.1)))
  expect not is_marked(tab, :yours, at(0.0, -3.1))
  expect status(tab)
    == "Your planet fits 0 of 3 observations. Worst fit: The storm is 144° off, most of all at 6 o'clock."
}

test "the storm's age counts from when it was last turned on, and Undo brings back its old age" {
  tab = with_storm_alone(visit(one_magnet))
  drag_through(tab, :yours, [at(0.0, 0.0), at(0.0, 2.0)])
  tab.click("Compass")
  tap(tab, :mystery, at(0.0, 4.2))
  expect bars(tab) == ["180°", "180° A"] and worst_bar(tab).starts_with("Storm")
  for _ in 0..2 {
    wait(1s)
    tab.click("Storm")
  }

  expect bars(tab) == ["180° A", "180°"] and worst_bar(tab).starts_with("Compass A")
  for _ in 0..2 { tab.click("Undo") }
  expect bars(tab) == ["180°", "180° A"] and worst_bar(tab).starts_with("Storm")
}

test "a screen reader hears each planet's strongest pink, its strongest green and its crosses" {
  tab = with_storm_alone(visit(two_magnets))
  expect storm_reading(tab) == "98°"
  drag_through(tab, :yours, [at(0.0, 0.0), at(0.0, -2.0)])
  for _ in 0..3 { tab.click("Turn left") }
  expect status(tab).ends_with("The storm is 51° off, most of all at 8 o'clock.")
  expect tab.name_of(canvas(:mystery))
    == "The mystery planet. Storm: strongest pink at 11 o'clock, strongest green at 12 o'clock."
  expect tab.name_of(canvas(:yours)).ends_with(
    "Storm: strongest pink at 11 o'clock, strongest green at 12 o'clock, a cross at 4 o'clock."
  )
}

test "the storm alone is enough of a test for Reveal, and can be switched afterward" {
  tab = with_storm_alone(visit(one_magnet))
  tab.click("Reveal")
  expect tab.is_visible("Your planet doesn't match yet, and the reveal ends this round.")
  tab.click("Keep looking")
  wait(1s)
  visitor.solve_one_magnet(tab)
  expect status(tab).starts_with("Your one observation fits.")
  tab.click("Reveal")
  expect status(tab).starts_with("You found the magnet!") and not tab.is_visible(role(:dialog))
  for reading in ["", "0°"] {
    tab.press("s")
    expect storm_reading(tab) == reading and status(tab).starts_with("You found the magnet!")
  }
}

test "a double click turns the storm on, a reload keeps it, and a new round has it off" {
  tab = visit(three_magnets)
  tab.double_click("Storm")
  expect storm_reading(tab) == "116°"
  tab.reload()
  expect storm_reading(tab) == "116°"
  tab.click("New planet")
  tab.click("Leave it")
  expect bars(tab).size == 3 and tab.attribute("Storm", "aria-pressed") == "false"
}

test "a key that's held switches the storm once, whether it's S or on the button" {
  set_time_limit(120s)

  for key in ["s", "enter", "space"] {
    tab = visit(one_magnet)
    tab.focus("Storm")
    tab.key_down(key)
    for _ in 0..3 { tab.key_repeat(key) }
    tab.key_up(key)
    expect storm_reading(tab) == "144°"
    tab.click("Undo")
    expect storm_reading(tab) == "" and tab.is_disabled("Undo")
    tab.close()
  }
}

test "on a phone, all 14 bars can be read, and a ninth puff doesn't pick up the storm" {
  tab = visit("/?magnets=4&planet=77")
  tab.resize(390, 800)
  tab.click("Storm")
  for _ in 0..6 { tab.press("p") }
  for _ in 0..4 { tab.press("c") }
  numbers = tab.bounding_boxes(css(".degrees"))
  expect numbers.size == 14 and not tab.overflows_horizontally(css("html"))
  expect numbers.all(it => it.x > 10.0 and it.x + it.width < 380.0)
  for i in 1..14 {
    expect numbers[i - 1].x + numbers[i - 1].width + 2.0 < numbers[i].x
  }

  tab.press("p")
  expect tags(tab) == "2A345678BCDE1" and bars(tab).size == 14 and storm_reading(tab) != ""
}

fn storm_and_trend(tab: BrowserTab) -> Text { "{storm_reading(tab)} {trend(tab)}".trim() }

test "each move or turn is warmer or colder, until everything fits" {
  tab = visit(one_magnet)
  tab.press("s")
  visitor.hold(tab, :yours, [at(0.0, 0.0), at(0.0, -1.0)])
  expect trend(tab) == "Warmer"
  visitor.point_at(tab, :yours, at(0.0, 2.0))
  tab.pointer_up()
  expect storm_and_trend(tab) == "180° Colder" and worst_bar(tab).starts_with("Compass A")

  for degrees in [167, 131, 74, 0] {
    tab.click("Turn right")
    expect storm_and_trend(tab) == "{degrees}° Warmer"
    expect tab.texts(css(".trend[aria-live][aria-atomic] .sr-only"))
      == ["The storm is {degrees}° off."]
  }

  expect status(tab).starts_with("All 4 observations fit.")
  tab.click("Undo")
  expect storm_and_trend(tab) == "74°"
}

test "with two magnets, the storm leads one of them home" {
  tab = with_storm_alone(visit(two_magnets))
  drag_through(tab, :yours, [at(0.0, 0.0), at(0.0, -2.0)])
  expect storm_and_trend(tab) == "140° Colder"
  for degrees in [107, 81, 51] {
    tab.click("Turn left")
    expect storm_and_trend(tab) == "{degrees}° Warmer"
  }
}

type Clearing = redo | cancel | reload | switch

test "Redo, a canceled drag, a reload and the switch each clear the word" {
  set_time_limit(120s)

  for how in Clearing.all {
    tab = visit(one_magnet)
    tab.press("r")
    expect trend(tab) == ""
    press_all(tab, "s r")
    expect trend(tab) == "Warmer"
    match how {
      :redo => press_all(tab, "ctrl+z ctrl+shift+z")
      :cancel => {
        visitor.hold(tab, :yours, [at(0.0, 0.0), at(0.0, 2.0)])
        tab.hide()
        tab.show()
      }
      :reload => tab.reload()
      :switch => for _ in 0..2 { tab.press("s") }
    }

    expect trend(tab) == "" and storm_reading(tab) != ""
    tab.close()
  }
}

test "the word is in view with your planet, even on a phone, and moves nothing" {
  tab = visit(one_magnet)
  tab.press("s")
  for (width, height) in [(1280, 800), (340, 600), (390, 700), (667, 375)] {
    tab.resize(width, height)
    tab.press("ctrl+shift+z")
    middle = tab.bounding_box(canvas(:yours))
    tab.scroll_by(css("body"), 0.0, middle.y + (middle.height - F64(height)) / 2.0)
    wait(1s)
    sky = tab.bounding_box(canvas(:yours))
    expect (sky.y + sky.height / 2.0).is_near(F64(height) / 2.0, 100.0)

    tab.press("r")
    word = tab.bounding_box(css(".trend strong"))
    expect tab.bounding_box(canvas(:yours)) == sky
    expect word.y > 0.0 and word.y + word.height < F64(height) and word.x > sky.x
    expect tab.bounding_boxes(css("button")).all(button => not button.overlaps(word))
  }
}

test "on a narrow phone, no button is under Storm for the second half of a double tap to land on" {
  tab = visit(one_magnet)
  visitor.solve_one_magnet(tab)
  tab.resize(340, 700)
  for is_revealed in [false, true] {
    if is_revealed { tab.click("Reveal") }
    storm = tab.bounding_box("Storm")
    expect tab.bounding_boxes(css(".actions button")).all(it => it.y == storm.y)
    expect not tab.overflows_horizontally(css(".actions"))
  }
}
