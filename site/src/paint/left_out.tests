// What "Just one" leaves out must show no more on the canvases than if it had been erased.
import test_tabs { BrowserTab, TestColor, css, wait }
import ../helpers { at, field_of, magnet }
import ../magnets { Magnet }
import ../picture { circle, cross_at, has_whole_tag, whole_flag }
import ../puzzle { Puzzle }
import ../round { Round }
import ../trace { Trace, Way, follow }
import ../vector { Vector }
import ../visitor {
  aurora_at, bars, color_at, colors_at, drag_through, is_green, is_marked, is_pink, one_magnet,
  press_all, remove, select, shows_needle, sky_of, tap, visit_desktop, visit_still,
}
import ../world { Side }

with test_tabs

// These are on the opening probes, their streams, dashes and auroras, and the track underground.
fn opening_marks() -> List<Vector> {
  var points = circle(at(0.0, 0.0), 2.73)
  for it in Round(Puzzle { level: 1, number: 1 }).compare().observations {
    points += [it.marked_point()] + circle(it.marked_point(), 0.5)
    for side in Side.all {
      :streams(along, against) = it.reading_on(side) else continue
      for stream in [along, against] {
        points += stream.points.chunks(stream.points.size / 12 + 1).map(part => part[0])
        points.push(stream.end())
      }
    }
  }

  points
}

fn colors(tab: BrowserTab, points: [Vector]) -> List<List<TestColor>> {
  wait(500ms)
  Side.all.map(side => colors_at(tab, side, points))
}

fn pixels(tab: BrowserTab) -> List<List<TestColor>> { colors(tab, opening_marks()) }

// How the planets look with "Just one" off, and the others erased. Then it brings those back.
fn pixels_alone(tab: BrowserTab, title: Str, others: [Str]) -> List<List<TestColor>> {
  select(tab, title)
  crowded = pixels(tab)
  for other in others { remove(tab, other) }
  select(tab, title)
  alone = pixels(tab)
  expect alone[0] != crowded[0] and alone[1] != crowded[1]
  for _ in others { tab.click("Undo") }
  alone
}

test "a lone compass has nothing of the puffs round it, before the reveal or after" {
  set_time_limit(120s)

  tab = visit_still(one_magnet)
  tab.click("Hint")
  before = pixels_alone(tab, "Compass A", ["Puff 1", "Puff 2"])
  tab.press("o")
  expect pixels(tab) == before
  tab.click("Reveal")
  tab.click("Reveal them")
  after = pixels(tab)
  tab.press("o")
  expect after != before and after == pixels_alone(tab, "Compass A", ["Puff 1", "Puff 2"])
}

test "each puff in turn shows with the curtains, and turning it off puts everything back" {
  set_time_limit(120s)

  tab = visit_still(one_magnet)
  remove(tab, "Compass A")
  tab.click("Storm")
  first = pixels_alone(tab, "Puff 1", ["Puff 2"])
  second = pixels_alone(tab, "Puff 2", ["Puff 1"])
  both = pixels(tab)

  select(tab, "Puff 1")
  tab.press("o")
  expect pixels(tab) == first and bars(tab) == ["129° 1", "129° 2", "144°"]
  select(tab, "Puff 2")
  expect pixels(tab) == second and bars(tab) == ["129° 1", "129° 2", "144°"]
  tab.press("o")
  expect pixels(tab) == both
}

test "a puff that's left out takes its crosses and its caption with it" {
  tab = visit_still(one_magnet)
  select(tab, "Compass A")
  near_cross = [0.07, 0.42].flat_map(radius => circle(at(0.0, -4.95), radius))
  empty = colors(tab, near_cross)
  tap(tab, :mystery, at(0.0, -4.05))
  expect colors(tab, near_cross) != empty
  select(tab, "Compass A")
  tab.press("o")
  expect colors(tab, near_cross) == empty
}

test "a puff that shows only for the marker has no stream, aurora, dash or shadow in the storm" {
  set_time_limit(120s)

  tab = visit_still(one_magnet)
  press_all(tab, "down down r r r s")
  select(tab, "Compass A")

  // These are all round Puff 2, but clear of the marker, which goes to the storm once it's erased.
  left = List
    .filled_by(9, i => 2.6 + F64(i) * 0.2)
    .flat_map(
      radius => List.filled_by(41, i => Vector.polar(F64(120 + i * 3).to_radians(), radius))
    )
    .filter(it => it.y < 2.6 and (it.y.abs() > 1.3 or it.x > -3.3))
  crowded = colors(tab, left)
  tab.press("o")
  expect Side.all.all(side => is_marked(tab, side, at(-4.2, 0.0)))
  marked = colors(tab, left)
  remove(tab, "Puff 2")
  select(tab, "Compass A")
  tab.press("o")
  expect marked == colors(tab, left) and marked[0] != crowded[0] and marked[1] != crowded[1]
}

// The puff's pink stream fades at (0, -4.95) on the mystery planet, and flies off on yours.
test "a puff that shows only for the marker has no cross or arrow" {
  tab = visit_still(one_magnet)
  for _ in 0..4 { tab.press("r") }
  for title in ["Puff 1", "Puff 2"] { remove(tab, title) }
  ends = [at(0.0, -4.95), at(0.0, -5.75)].flat_map(end => circle(end, 0.07))
  empty = colors(tab, ends)
  tap(tab, :mystery, at(0.0, -3.55))
  expect colors(tab, ends) != empty
  select(tab, "Compass A")
  tab.press("o")
  expect is_marked(tab, :yours, at(0.0, -3.55)) and colors(tab, ends) == empty
}

fn has_gap_arc(tab: BrowserTab) -> Bool {
  colors(tab, circle(at(0.0, 0.0), 2.73))[1].any(it => it.r > 200 and it.g > 150 and it.b < 110)
}

test "the marker stays on the worst fit, but only a puff that's in full has the arc between auroras" {
  tab = visit_still(one_magnet)
  select(tab, "Puff 2")
  tab.press("o")
  for side in Side.all {
    expect is_marked(tab, side, at(0.0, 4.2)) and not is_marked(tab, side, at(-4.2, 0.0))
  }

  remove(tab, "Compass A")
  select(tab, "Puff 1")
  tab.press("o")
  expect has_gap_arc(tab)
  select(tab, "Puff 2")
  expect not has_gap_arc(tab)
  for side in Side.all {
    expect is_marked(tab, side, at(4.2, 0.0)) and not is_marked(tab, side, at(-4.2, 0.0))
  }
}

test "on a phone with every probe out, one compass shows with the storm, and all 14 bars stay" {
  set_time_limit(120s)

  tab = visitor.visit_by_touch("/?magnets=4&planet=77")
  tab.resize(390, 800)
  tab.set_reduced_motion(true)
  press_all(tab, "s p p p p p p c c c c")
  select(tab, "Compass D")
  sky = [2.8, 3.2, 4.2, 5.0].flat_map(radius => circle(at(0.0, 0.0), radius))
  crowded = colors(tab, sky)
  tab.tap("Just one")
  alone = colors(tab, sky)
  expect alone != crowded and bars(tab).size == 14 and bars(tab).has("180° D")
  boxes = tab.bounding_boxes(css("button, h1, h2"))
  for i, box in boxes { expect not boxes[..i].any(it => it.overlaps(box)) }
  expect not tab.overflows_horizontally(css("html"))

  for number in 1..=8 { remove(tab, "Puff {number}") }
  for letter in ["A", "B", "C", "E"] { remove(tab, "Compass {letter}") }
  select(tab, "Compass D")
  expect colors(tab, sky) == alone
}

// The compass is too far from the hidden magnet to turn, until yours is as far.
test "a dead compass that shows only for the marker has its tag, its flag and its cross" {
  set_time_limit(120s)

  tab = visit_desktop(one_magnet)
  (top, puff_1) = (at(0.0, -5.4), at(4.2, 0.0))
  remove(tab, "Compass A")
  bare = colors(tab, circle(top, 0.3) + [top])
  tab.click("Compass")
  tap(tab, :mystery, top)
  select(tab, "Puff 1")
  tab.press("o")
  expect bars(tab) == ["129° 1", "129° 2", "180° A"]
  for side in Side.all {
    expect is_marked(tab, side, top) and has_whole_tag(sky_of(tab, side), :compass, top)
    expect whole_flag(sky_of(tab, side), :compass, top) is not none
  }

  expect cross_at(tab, :mystery, top) == :white and shows_needle(tab, :yours, top, -90.0)

  press_all(tab, "m down down")
  expect bars(tab) == ["96° 1", "96° 2", "0° A"]
  for side in Side.all {
    expect is_marked(tab, side, puff_1) and cross_at(tab, side, top) == :nothing
    expect not has_whole_tag(sky_of(tab, side), :compass, top)
  }

  expect colors(tab, circle(top, 0.3) + [top]) == bare
}

// Whether both planets show a puff's tag, and each of its streams' auroras or arrows.
fn shows_whole_puff(tab: BrowserTab, puff: Vector, yours: Magnet) -> Bool {
  [(Side.mystery, magnet(0, 2, :down)), (Side.yours, yours)].all(((side, lone)) => {
    ends = Way.all.map(way => color_of_end(tab, side, follow(field_of([lone]), puff, way, :ground)))
    has_whole_tag(sky_of(tab, side), :puff, puff) and ends == ["green", "pink"]
  })
}

fn color_of_end(tab: BrowserTab, side: Side, stream: Trace) -> Text {
  if stream.ending == :landed {
    return aurora_at(tab, side, stream.end().angle().to_degrees())
  }

  arrow = color_at(tab, side, stream.end() - Vector.polar(stream.last_heading(), 0.3))
  if is_pink(arrow) { "pink" } else if is_green(arrow) { "green" } else { "none" }
}

test "a marked puff's dot can be dragged, and it's then the one that shows, even after Undo" {
  set_time_limit(120s)

  tab = visit_desktop(one_magnet)
  press_all(tab, "down down r r r")
  select(tab, "Compass A")
  tab.press("o")
  drag_through(tab, :yours, [at(-4.2, 0.0), at(4.2, -1.0)])
  expect bars(tab) == ["35° 1", "79° 2", "47° A"] and tab.texts(css(".left"))[0] == "6"
  dragged = pixels(tab)
  expect shows_whole_puff(tab, at(4.2, -1.0), magnet(0, 2, :down_right))

  // Turning it off and erasing the others shows what a lone puff looks like.
  tab.press("o")
  expect dragged == pixels_alone(tab, "Puff 2", ["Puff 1", "Compass A"])
  tab.press("o")

  tab.click("Undo")
  expect bars(tab) == ["35° 1", "101° 2", "47° A"]
  undone = pixels(tab)
  expect shows_whole_puff(tab, at(-4.2, 0.0), magnet(0, 2, :down_right))
  tab.press("o")
  expect undone == pixels_alone(tab, "Puff 2", ["Puff 1", "Compass A"])
}

test "when the marker leaves the storm for a puff that's left out, that has its dot and the flag" {
  set_time_limit(120s)

  tab = visit_desktop(one_magnet)
  (puff_1, six_oclock) = (at(4.2, 0.0), at(0.0, 3.1))
  remove(tab, "Compass A")
  calm = colors(tab, [at(0.0, 4.6)])
  tab.press("s")
  alone = pixels_alone(tab, "Puff 2", ["Puff 1"])
  tab.press("o")
  expect pixels(tab) == alone and colors(tab, [at(0.0, 4.6)]) != calm
  for side in Side.all {
    expect is_marked(tab, side, six_oclock) and has_whole_tag(sky_of(tab, side), :puff, -puff_1)
  }

  tab.press("s")
  for side in Side.all {
    expect is_marked(tab, side, puff_1) and has_whole_tag(sky_of(tab, side), :puff, puff_1)
    label = whole_flag(sky_of(tab, side), :puff, puff_1)
    expect label is some(middle) and middle.distance_to(at(4.2, -0.99)) < 0.01
  }

  tab.click("Undo")
  expect pixels(tab) == alone
  for side in Side.all {
    expect is_marked(tab, side, six_oclock) and not has_whole_tag(sky_of(tab, side), :puff, puff_1)
  }
}
