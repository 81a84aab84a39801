// Reads crosses back from a canvas. These measure the drawing for themselves, and share no sizes
// with the code.
import test_tabs { BrowserTab, TestColor }
import ./helpers { at }
import ./vector { Vector }
import ./visitor { close_up_width, colors_at, sky_of }
import ./world { Side }

pub const ink = TestColor { r: 8, g: 9, b: 26 }

pub fn is_near(a: TestColor, b: TestColor) -> Bool {
  (a.r - b.r).abs() + (a.g - b.g).abs() + (a.b - b.b).abs() < 16
}

pub fn circle(middle: Vector, radius: F64, count: Int = 24) -> List<Vector> {
  List.filled_by(
    count,
    i => middle + Vector.polar((F64(i * 360) / F64(count)).to_radians(), radius),
  )
}

pub fn is_in_view(point: Vector, margin: F64 = 0.0) -> Bool {
  max(point.x.abs(), point.y.abs()) < 6.0 - margin
}

// A planet's own crosses are white, and a field line's are blue. An outline's are gray, or light
// gray where two end at one point. Anything else that's like a cross is spoiled, so that it passes
// neither for a whole one nor for nothing.
pub type CrossLook = white | blue | gray | light_gray | spoiled | nothing

fn arms_of(middle: Vector) -> List<Vector> {
  [at(-0.05, -0.05), at(0.05, -0.05), at(-0.05, 0.05), at(0.05, 0.05)].map(it => middle + it)
}

// The cross of a stream, a compass or a curtain has light arms on a dark disc.
pub fn cross_at(tab: BrowserTab, side: Side, point: Vector) -> CrossLook {
  arms = colors_at(tab, side, [point] + arms_of(point))
  gaps = colors_at(tab, side, circle(point, 0.115, count: 4))
  if gaps.all(it => is_near(it, ink)) {
    // Except in close-up, an arm is only two pixels wide, and blurs into the disc.
    white = if sky_of(tab, side).width < close_up_width { 200 } else { 220 }
    if arms.all(it => min(it.r, it.g) > white) { return :white }
    if arms.all(it => 160 <= it.g < 200) { return :light_gray }
    if arms.all(it => 100 < it.g < 160) { return :gray }
  }

  has_white_middle = min(arms[0].r, arms[0].g) > 200 and gaps.any(it => max(it.r, it.g) < 120)
  has_light_arm = arms.any(it => it.g > 80) and gaps.all(it => it.g < 60)
  if has_white_middle or has_light_arm { :spoiled } else { :nothing }
}

// A field line's cross is smaller, and the line itself may run between its arms.
pub fn line_cross_at(tab: BrowserTab, side: Side, point: Vector) -> CrossLook {
  if not colors_at(tab, side, arms_of(point)).all(it => it.b > 150) { return :nothing }
  gaps = colors_at(tab, side, circle(point, 0.09, count: 4))
  if gaps.all(it => it.b < 150) { :blue } else { :spoiled }
}
