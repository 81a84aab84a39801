import test_tabs { BrowserTab, TestColor, css, wait }
import ../helpers { at }
import ../visitor { bars, color_at, drag_through, hold, one_magnet, remove, tap, visit }
import ../world { Side }

with test_tabs

type Shade = amber | blue

fn shade_of(color: TestColor) -> Shade? {
  match (color.r, color.g, color.b) {
    (240..=255, 180..=210, 60..=90) => :amber
    (130..=160, 200..=230, 240..=255) => :blue
    else => none
  }
}

const round_puff = 0.45
const round_compass = 0.72

const above = -1.0
const below = 1.0

// The marker's color, if on both planets its ring is round a point and its flag points at that
// ring.
fn marker_at(tab: BrowserTab, center: Vector, radius: F64, downward: F64) -> Shade? {
  wait(250ms)
  shades = Side.all.map(side => marker_on(tab, side, center, radius, downward))
  if shades[0] == shades[1] { shades[0] } else { none }
}

fn marker_on(tab: BrowserTab, side: Side, center: Vector, radius: F64, downward: F64) -> Shade? {
  // The flag is a triangle that's narrow next to the ring, with a label at its wide end.
  tip = center + at(0.0, downward * (radius + 0.08))
  shade = try shade_of(color_at(tab, side, tip + at(0.0, downward * 0.1)))
  label = at(center.x.clamp(-5.1, 5.1), tip.y + downward * 0.66)
  inside = [-1.0, 1.0].flat_map(way => [
    tip + at(0.07 * way, downward * 0.17),
    label + at(0.65 * way, 0.0),
  ])
  beside_tip = [-1.0, 1.0].map(way => tip + at(0.13 * way, downward * 0.06))

  // The ring is four turning arcs, and its gaps are too short to take in both angles. The probe's
  // tag is over the ring, on the diagonal between them.
  diagonal = at(1.0.copysign(-center.x), 1.0.copysign(-center.y)).angle()
  has_ring = [-0.5, 0.5].any(angle => {
    shade_of(color_at(tab, side, center + Vector.polar(diagonal + angle, radius))) == shade
  })

  if has_ring
      and inside.all(point => shade_of(color_at(tab, side, point)) == shade)
      and beside_tip.all(point => shade_of(color_at(tab, side, point)) is none) {
    shade
  } else {
    none
  }
}

test "the flag points at the ring, and both follow the worst observation as it's dragged" {
  set_time_limit(120s)

  tab = visit(one_magnet)
  expect marker_at(tab, at(0.0, 4.2), round_compass, below) == :amber
  remove(tab, "Puff 1")
  remove(tab, "Puff 2")

  // Near the top or the bottom of the sky, the flag goes on the planet's side, so it isn't cut off.
  hold(tab, :mystery, [at(0.0, 4.2)])
  for (point, downward) in [
    (at(3.0, -3.0), above),
    (at(-5.5, 1.0), below),
    (at(5.5, 5.5), above),
    (at(-3.0, -5.5), below),
  ] {
    expect marker_at(tab, point, round_compass, downward) is none
    visitor.point_at(tab, :mystery, point)
    expect marker_at(tab, point, round_compass, downward) == :amber
  }
}

test "when everything fits, the marker stays and turns blue, until something stops fitting" {
  tab = visit(one_magnet)
  visitor.solve_one_magnet(tab)
  expect marker_at(tab, at(4.2, 0.0), round_puff, below) == :blue  // An aurora is above.
  remove(tab, "Puff 2")
  remove(tab, "Compass A")
  tab.click("Turn left")
  wait(250ms)
  expect marker_on(tab, :mystery, at(4.2, 0.0), round_puff, below) == :amber

  // Your aurora has moved.
  expect marker_on(tab, :yours, at(4.2, 0.0), round_puff, above) == :amber
}

// Off the axis, a needle leans by twice its bearing from the magnet: here 1.9°, and 2.9° for yours.
test "among observations that all fit, the blue marker is on the one that fits least" {
  tab = visit(one_magnet)
  drag_through(tab, :yours, [at(0.0, -0.8), at(0.0, 2.0)])
  remove(tab, "Puff 1")
  remove(tab, "Puff 2")
  tab.click("Compass")
  tap(tab, :yours, at(0.1, -4.0))
  expect bars(tab) == ["0° A", "1° B"]
  expect marker_at(tab, at(0.1, -4.0), round_compass, above) == :blue
  expect marker_at(tab, at(0.0, 4.2), round_compass, below) is none
}

test "on a tie, the canvases, the bars and the words all pick the oldest" {
  tab = visit(one_magnet)
  tab.click("Compass")
  tap(tab, :yours, at(3.0, -5.0))
  expect bars(tab)[2..] == ["180° A", "180° B"] and tab.texts(css(".worst .tag")) == ["A"]
  expect visitor.status(tab).contains("Worst fit: Compass A")
  expect marker_at(tab, at(0.0, 4.2), round_compass, below) == :amber
  expect marker_at(tab, at(3.0, -5.0), round_compass, below) is none

  remove(tab, "Compass A")
  expect marker_at(tab, at(3.0, -5.0), round_compass, below) == :amber
}

test "the marker stays through the reveal" {
  tab = visit(one_magnet)
  tab.click("Reveal")
  tab.click("Reveal them")
  wait(3s)
  expect marker_at(tab, at(0.0, 4.2), round_compass, below) == :amber
}

// "Worst fit" fills the label, and "Fits" only its middle.
test "the flag's words are the long ones only while the observation doesn't fit" {
  tab = visit(one_magnet)
  remove(tab, "Compass A")
  expect has_letters(tab, -0.2) and has_letters(tab, -0.56)
  visitor.solve_one_magnet(tab)
  expect has_letters(tab, -0.2) and not has_letters(tab, -0.56)
}

// Whether there's any ink in a short stretch of the label under puff 1.
fn has_letters(tab: BrowserTab, from: F64) -> Bool {
  wait(250ms)
  stretch = List.filled_by(10, i => at(4.2 + from + F64(i) * 0.02, 1.01))
  stretch.any(point => color_at(tab, :mystery, point).g < 120)
}

test "a newer compass that's dragged over the marked one doesn't hide its needle" {
  tab = visit(one_magnet)
  tab.click("Compass")
  drag_through(tab, :mystery, [at(3.0, 5.0), at(0.0, 4.5)])
  wait(2s)
  expect tab.texts(css(".worst .tag")) == ["A"]
  expect visitor.shows_needle(tab, :mystery, at(0.0, 4.2), 90.0)
}
