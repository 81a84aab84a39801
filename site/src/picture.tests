// Reads crosses, tags and the flag back from a canvas. These measure the drawing for themselves,
// and share no sizes with the code.
import test_tabs { BrowserTab, TestColor, css }
import ./helpers { at }
import ./vector { Vector }
import ./visitor { Sky, close_up_width, colors_at, sky_of }
import ./world { Side }

const ink = TestColor { r: 8, g: 9, b: 26 }
pub const amber = TestColor { r: 255, g: 194, b: 75 }
const blue = TestColor { r: 143, g: 216, b: 255 }

fn is_near(a: TestColor, b: TestColor) -> Bool {
  (a.r - b.r).abs() + (a.g - b.g).abs() + (a.b - b.b).abs() < 16
}

pub fn circle(middle: Vector, radius: F64, count: Int = 24) -> List<Vector> {
  List.filled_by(
    count,
    i => middle + Vector.polar((F64(i * 360) / F64(count)).to_radians(), radius),
  )
}

pub fn is_in_view(point: Vector, margin: F64 = 0.0) -> Bool {
  max(point.x.abs(), point.y.abs()) < 6.0 - margin
}

// A planet's own crosses are white, and a field line's are blue. An outline's are gray, or light
// gray where two end at one point. Anything else that's like a cross is spoiled, so that it passes
// neither for a whole one nor for nothing.
pub type CrossLook = white | blue | gray | light_gray | spoiled | nothing

fn arms_of(middle: Vector) -> List<Vector> {
  [at(-0.05, -0.05), at(0.05, -0.05), at(-0.05, 0.05), at(0.05, 0.05)].map(it => middle + it)
}

// The cross of a stream, a compass or a curtain has light arms on a dark disc.
pub fn cross_at(tab: BrowserTab, side: Side, point: Vector) -> CrossLook {
  arms = colors_at(tab, side, [point] + arms_of(point))
  gaps = colors_at(tab, side, circle(point, 0.115, count: 4))
  if gaps.all(it => is_near(it, ink)) {
    // Except in close-up, an arm is only two pixels wide, and blurs into the disc.
    white = if sky_of(tab, side).width < close_up_width { 200 } else { 220 }
    if arms.all(it => min(it.r, it.g) > white) { return :white }
    if arms.all(it => 160 <= it.g < 200) { return :light_gray }
    if arms.all(it => 100 < it.g < 160) { return :gray }
  }

  has_white_middle = min(arms[0].r, arms[0].g) > 200 and gaps.any(it => max(it.r, it.g) < 120)
  has_light_arm = arms.any(it => it.g > 80) and gaps.all(it => it.g < 60)
  if has_white_middle or has_light_arm { :spoiled } else { :nothing }
}

// A field line's cross is smaller, and the line itself may run between its arms.
pub fn line_cross_at(tab: BrowserTab, side: Side, point: Vector) -> CrossLook {
  if not colors_at(tab, side, arms_of(point)).all(it => it.b > 150) { return :nothing }
  gaps = colors_at(tab, side, circle(point, 0.09, count: 4))
  if gaps.all(it => it.b < 150) { :blue } else { :spoiled }
}

pub table Probe | paper: TestColor                     | ring: F64 {
  puff          | TestColor { r: 240, g: 243, b: 255 } | 0.45
  compass       | TestColor { r: 170, g: 178, b: 224 } | 0.72
}

// Whether some points have ink on them, and nothing but that and the paper.
fn is_only_print(sky: Sky, points: [Vector], paper: TestColor) -> Bool {
  colors = points.map(point => sky.color_at(point))
  colors.any(it => it.r < paper.r / 2) and colors.all(it => {
    g = ink.g + (paper.g - ink.g) * (it.r - ink.r) / (paper.r - ink.r)
    b = ink.b + (paper.b - ink.b) * (it.r - ink.r) / (paper.r - ink.r)
    it.r <= paper.r and is_near(it, TestColor { r: it.r, g, b })
  })
}

pub fn is_blank(sky: Sky, points: [Vector], paper: TestColor) -> Bool {
  points.all(point => is_near(sky.color_at(point), paper))
}

fn row(middle: Vector, half_width: F64) -> List<Vector> {
  List.filled_by(13, i => middle + at(F64(i - 6) / 6.0 * half_width, 0.0))
}

// Where the flag's label is, if it points at the probe's ring and has nothing across it.
pub fn whole_flag(sky: Sky, probe: Probe, center: Vector) -> Vector? {
  paper = if sky.tab.count(css(".worst.fits")) == 1 { blue } else { amber }
  for way in [at(0.0, -1.0), at(0.0, 1.0), at(-1.0, 0.0), at(1.0, 0.0)] {
    pointer = center + way * (probe.ring + 0.26)
    if not is_in_view(pointer) or not is_blank(sky, [pointer], paper) { continue }

    straight =
      [0.29, 0.85].map(gap => center + way * (probe.ring + gap) + at(way.x * 0.85, way.y * 0.25))
    for middle in straight.flat_map(it => row(it, 0.6 * way.y.abs())) {
      margins = row(middle + at(0.0, -0.18), 0.74) + row(middle + at(0.0, 0.18), 0.74)
      words = row(middle + at(0.0, -0.06), 0.74) + row(middle + at(0.0, 0.06), 0.74)
      if margins.all(it => is_in_view(it))
          and is_blank(sky, margins, paper)
          and is_only_print(sky, words, paper) {
        return middle
      }
    }
  }

  none
}

// Whether a probe's tag, on it or beside it, has an unbroken rim and only its letter inside.
pub fn has_whole_tag(sky: Sky, probe: Probe, center: Vector) -> Bool {
  beside = List.filled_by(72, i => center + Vector.polar(F64(i * 5).to_radians(), 0.537))
  ([center] + beside).any(middle => {
    circle(middle, 0.2, count: 16).all(it => is_in_view(it))
      and is_blank(sky, circle(middle, 0.165, count: 16), probe.paper)
      and is_only_print(
        sky,
        circle(middle, 0.04, count: 16) + circle(middle, 0.1, count: 16),
        probe.paper,
      )
  })
}
