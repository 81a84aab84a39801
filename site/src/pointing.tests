import test_tabs { BrowserTab, css, wait }
import ./helpers { at }
import ./visitor {
  bars, canvas, descriptions, drag_through, finger_down, finger_move, hold, is_marked, one_magnet,
  shows_magnet, status, tags, tap, two_magnets, visit,
}

with test_tabs

test "dragging and turning the magnet into place makes everything fit" {
  tab = visit(one_magnet)
  visitor.solve_one_magnet(tab)
  expect shows_magnet(tab, :yours, at(0.0, 2.0), 90.0)
  expect bars(tab) == ["0° 1", "0° 2", "0° A"] and tab.count(css(".bars .fits")) == 3
  expect status(tab)
    == "All 3 observations fit. Test somewhere new to be sure, or reveal the magnets."
}

// Facing down from the center, the magnet's pink aurora is at 42.8°, where 86.0° is wanted.
test "the marker moves to another observation as soon as that one is the worst" {
  tab = visit(one_magnet)
  hold(tab, :yours, [at(0.0, -0.8), at(0.0, 2.0)])
  expect bars(tab) == ["44° 1", "44° 2", "0° A"]
  expect status(tab)
    == "Your planet fits 1 of 3 observations. Worst fit: Puff 1's pink aurora is 44° off."
  expect is_marked(tab, :mystery, at(4.2, 0.0)) and not is_marked(tab, :mystery, at(0.0, 4.2))
  tab.pointer_up()

  tab.click("Puff 1, 44° off, the worst fit")
  tab.click("Remove Puff 1")
  expect is_marked(tab, :yours, at(-4.2, 0.0)) and not is_marked(tab, :yours, at(4.2, 0.0))
}

test "a compass that's placed or dragged on one planet is read on both" {
  tab = visit(one_magnet)
  tab.click("Compass")
  tap(tab, :yours, at(0.0, -4.0))
  expect bars(tab).last() == "180° B" and tab.texts(css(".left")) == ["6", "3"]

  // Here it's beside the hidden magnet, where the field points up. Yours gives about 143°.
  drag_through(tab, :mystery, [at(0.0, -4.0), at(4.0, 2.0)])
  wait(2s)
  expect visitor.shows_needle(tab, :mystery, at(4.0, 2.0), -90.0)
  expect visitor.shows_needle(tab, :yours, at(4.0, 2.0), 143.0)
}

test "a ninth puff is the first one again, and Undo puts that back" {
  tab = visit(one_magnet)
  for i in 0..7 { tap(tab, :mystery, at(F64(i) - 3.0, -5.0)) }
  expect tags(tab) == "2A3456781" and tab.texts(css(".left")) == ["0", "4"]
  tab.click("Undo")
  expect tags(tab) == "12A345678"
}

test "with every probe removed, the page says what to do" {
  tab = visit(one_magnet)
  for (point, title) in [
    (at(4.2, 0.0), "Puff 1"), (at(-4.2, 0.0), "Puff 2"), (at(0.0, 4.2), "Compass A"),
  ] {
    tap(tab, :mystery, point)
    tab.click("Remove {title}")
  }

  expect status(tab)
    == "There's nothing to compare yet. Release a puff or place a compass in the sky."
  expect tab.is_disabled("Remove a puff or compass") and not is_marked(tab, :yours, at(0.0, 4.2))
}

test "a magnet that's dropped on another, or in the sky, lands on a free spot" {
  tab = visit(two_magnets)
  drag_through(tab, :yours, [at(0.0, 0.0), at(-1.2, 0.0)])
  expect shows_magnet(tab, :yours, at(-2.0, 0.0), -90.0)
    and shows_magnet(tab, :yours, at(-1.0, 0.0), -90.0)
  drag_through(tab, :yours, [at(-1.0, 0.0), at(6.5, 0.0)])
  tab.click("Turn left")
  expect shows_magnet(tab, :yours, at(2.0, 0.0), -135.0)
}

test "the other mouse button places nothing" {
  tab = visit(one_magnet)
  visitor.point_at(tab, :mystery, at(0.0, -5.0))
  tab.right_click(canvas(:mystery))
  expect tags(tab) == "12A"
}

test "a finger drags a magnet, and a second finger doesn't disturb it" {
  tab = visit(one_magnet)
  finger_down(tab, at(0.0, 0.0))
  finger_down(tab, at(0.0, -5.0), finger: 2)
  tab.finger_up(finger: 2)
  finger_move(tab, at(0.0, 2.0))
  tab.finger_up()
  expect shows_magnet(tab, :yours, at(0.0, 2.0), -90.0) and tags(tab) == "12A"
}

test "while a finger rests on the sky, another drags a magnet" {
  tab = visit(one_magnet)
  finger_down(tab, at(5.0, -4.0), side: :mystery)
  finger_down(tab, at(0.0, 0.0), finger: 2)
  finger_move(tab, at(0.0, 2.0), finger: 2)
  tab.finger_up(finger: 2)
  tab.finger_up()
  expect shows_magnet(tab, :yours, at(0.0, 2.0), -90.0) and tags(tab) == "12A"
}

test "while a finger rests on the sky, another's tap releases the only new puff" {
  tab = visit(one_magnet)
  finger_down(tab, at(5.0, -4.0), side: :mystery)
  finger_down(tab, at(-5.0, -4.0), finger: 2, side: :mystery)
  tab.finger_up(finger: 2)
  tab.finger_up()
  expect tags(tab) == "12A3"

  // A click there takes hold of that puff, and so releases no other.
  tap(tab, :mystery, at(-5.0, -4.0))
  expect tags(tab) == "12A3" and tab.is_enabled("Remove Puff 3")
}

// Each way of playing, for someone who isn't finger 1.
type Play = drag_magnet | turn_knob | drag_puff | tap_sky | click_sky | tap_button

// `meanwhile` happens while the second person's finger or button is down.
fn play(tab: BrowserTab, how: Play, meanwhile: fn()) {
  match how {
    :drag_magnet => finger_down(tab, at(0.0, 0.0), finger: 2)
    :turn_knob => finger_down(tab, at(0.0, -0.8), finger: 2)
    :drag_puff => finger_down(tab, at(-4.2, 0.0), finger: 2, side: :mystery)
    :tap_sky => finger_down(tab, at(-5.0, -4.0), finger: 2)
    :click_sky => hold(tab, :mystery, [at(-5.0, -4.0)])
    :tap_button => tab.finger_down("Turn left", 15.0, 15.0, finger: 2)
  }

  meanwhile()
  if how is (:drag_magnet | :turn_knob | :drag_puff) { finger_move(tab, at(0.0, 2.0), finger: 2) }
  if how == :click_sky { tab.pointer_up() } else { tab.finger_up(finger: 2) }
}

// Says what's on both planets, and then undoes it all.
fn outcome(tab: BrowserTab) -> List<Text> {
  shown = descriptions(tab) + bars(tab)
  while tab.is_enabled("Undo") { tab.press("ctrl+z") }
  shown
}

// When a finger that holds nothing slides, or lifts, in the course of someone else's press.
type Fidget = slides_before | slides_during | lifts_during | slides_after

const resting_places = [
  (Side.mystery, at(5.0, -4.0)),
  (Side.mystery, at(1.0, 1.0)),
  (Side.yours, at(5.0, -4.0)),
  (Side.yours, at(2.0, -1.0)),
]

test "a finger that holds nothing makes no difference to what someone else does" {
  set_time_limit(120s)

  tab = visit(one_magnet)
  untouched = outcome(tab)
  for how in Play.all {
    play(tab, how, () => {})
    alone = outcome(tab)
    expect alone != untouched

    // Each place is tried with each way of playing, and with each fidget.
    for fidget in Fidget.all {
      // A finger gives way only to a press on a planet. Until then, lifting it in place is a tap.
      if how == :tap_button and fidget == :lifts_during { continue }

      (side, point) = resting_places[(Int(how) + Int(fidget)) % resting_places.size]
      slid = point + at(0.0, 1.0)
      finger_down(tab, point, side: side)
      if fidget == :slides_before { finger_move(tab, slid, side: side) }
      play(tab, how, () => {
        if fidget == :slides_during { finger_move(tab, slid, side: side) }
        if fidget == :lifts_during { tab.finger_up() }
      })

      if fidget == :slides_after { finger_move(tab, slid, side: side) }
      if fidget != :lifts_during { tab.finger_up() }
      expect (how, fidget, outcome(tab)) == (how, fidget, alone)
    }
  }
}

test "a finger that holds a piece keeps it, whatever someone else does" {
  set_time_limit(120s)

  tab = visit(one_magnet)
  untouched = outcome(tab)
  for piece in [at(0.0, 0.0), at(0.0, -0.8), at(-4.2, 0.0), at(0.0, 4.2)] {
    finger_down(tab, piece)
    finger_move(tab, at(2.0, -1.0))
    tab.finger_up()
    alone = outcome(tab)
    expect alone != untouched

    for how in Play.all {
      finger_down(tab, piece)
      play(tab, how, () => {})
      finger_move(tab, at(2.0, -1.0))
      tab.finger_up()
      expect outcome(tab) == alone
    }
  }
}

test "a finger whose piece has been let go by a key gives way too" {
  tab = visit(one_magnet)
  finger_down(tab, at(0.0, 0.0))
  tab.press("r")
  play(tab, :drag_magnet, () => finger_move(tab, at(-2.0, 0.0)))
  tab.finger_up()
  expect shows_magnet(tab, :yours, at(0.0, 2.0), -45.0)
}

test "on a phone, a finger that has given way doesn't scroll the page" {
  tab = visit(one_magnet)
  tab.resize(390, 900)
  finger_down(tab, at(5.0, -2.0))
  top = tab.bounding_box(canvas(:yours)).y
  play(tab, :tap_sky, () => {})
  finger_move(tab, at(5.0, -5.5))
  tab.finger_up()
  expect tab.bounding_box(canvas(:yours)).y == top and tags(tab) == "12A3"
}

test "an interrupted drag puts the magnet back" {
  tab = visit(one_magnet)
  finger_down(tab, at(0.0, 0.0))
  finger_move(tab, at(2.0, 0.0))
  expect shows_magnet(tab, :yours, at(2.0, 0.0), -90.0)
  tab.cancel_touch()
  expect shows_magnet(tab, :yours, at(0.0, 0.0), -90.0) and tab.is_disabled("Undo")
}

test "a drag is abandoned if the visitor goes to another window" {
  tab = visit(one_magnet)
  hold(tab, :yours, [at(0.0, 0.0), at(2.0, 0.0)])
  tab.hide()
  tab.show()
  visitor.point_at(tab, :yours, at(1.0, 1.0))
  tab.pointer_up()
  expect shows_magnet(tab, :yours, at(0.0, 0.0), -90.0) and tab.is_disabled("Undo")
}

test "a finger's tap on the sky releases a puff, but its swipe doesn't" {
  tab = visit(one_magnet)
  finger_down(tab, at(5.0, -4.0))
  finger_move(tab, at(5.0, 2.0))
  tab.finger_up()
  expect tags(tab) == "12A"
  finger_down(tab, at(5.0, -4.0))
  tab.finger_up()
  expect tags(tab) == "12A3"
}

test "on a phone, a finger on a magnet drags it, and a finger on the sky scrolls the page" {
  tab = visit(one_magnet)
  tab.resize(390, 900)
  finger_down(tab, at(0.0, 0.0))
  top = tab.bounding_box(canvas(:yours)).y
  finger_move(tab, at(0.0, -2.0))
  tab.finger_up()
  expect tab.bounding_box(canvas(:yours)).y == top
  expect shows_magnet(tab, :yours, at(0.0, -2.0), -90.0)

  finger_down(tab, at(5.0, -2.0))
  finger_move(tab, at(5.0, -5.5))
  tab.finger_up()
  expect tab.bounding_box(canvas(:yours)).y < top and tags(tab) == "12A"
}
