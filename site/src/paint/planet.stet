// The sky, the planet in cross section, and the cover that hides the mystery planet's inside.
import browser
import math { tau }
import ../grid
import ../vector { Vector }
import ../world { planet_radius, sky_reach }
import ./shapes { Color, Pen, circle, disc, glow, placed, polygon, ring, scatter, stroke, write }

const center = Vector {}
const inside_radius = planet_radius - 0.2

// Each continent runs between two angles.
const continents = [(0.2, 1.0), (1.6, 2.1), (2.7, 3.7), (4.3, 5.4)]

pub fn sky(pen: Pen) {
  pen.fill_style = Color.night.with(1.0)
  pen.fill_rect(-sky_reach, -sky_reach, 2.0 * sky_reach, 2.0 * sky_reach)
  for star in 0..90 {
    at = Vector { x: scatter(star * 3 + 1) - 0.5, y: scatter(star * 3 + 2) - 0.5 }
    size = scatter(star * 3 + 3)
    disc(pen, at * (2.0 * sky_reach), 0.008 + 0.012 * size, Color.white.with(0.15 + 0.35 * size))
  }

  glow(pen, center, planet_radius, planet_radius + 1.3, :fit, 0.16)
}

pub fn ground(pen: Pen) {
  for (from, to) in continents { scenery(pen, from, to) }
  disc(pen, center, planet_radius, "#2d6fc4")
  for (from, to) in continents {
    pen.begin_path()
    pen.arc(0, 0, planet_radius - 0.06, from, to)
    stroke(pen, "#6aa86b", 0.13)
  }

  disc(pen, center, planet_radius - 0.11, "#6e4a45")
  for layer, color in ["#35203a", "#44243d", "#562a3d", "#6d353b"] {
    disc(pen, center, inside_radius - 0.7 * F64(layer), color)
  }
}

// Trees and the odd house stand along each continent.
fn scenery(pen: Pen, from: F64, to: F64) {
  count = ((to - from) / 0.13).to_int_clamped(1, 20)
  for i in 0..count {
    angle = from + (to - from) * (F64(i) + 0.5) / F64(count)
    placed(pen, Vector.polar(angle, planet_radius - 0.02), angle, () => {
      if i % 5 == 2 { house(pen) } else { tree(pen, 0.16 + 0.12 * scatter(i + count)) }
    })
  }
}

fn tree(pen: Pen, height: F64) {
  polygon(pen, [(0.0, -0.07), (height, 0.0), (0.0, 0.07)], "#3f7d5c")
}

fn house(pen: Pen) {
  polygon(pen, [(0.0, -0.08), (0.13, -0.08), (0.13, 0.08), (0.0, 0.08)], "#e9dcc3")
  polygon(pen, [(0.13, -0.11), (0.23, 0.0), (0.13, 0.11)], "#c8664f")
}

// The cover opens from the middle, like an iris, as `opening` goes from 0 to 1.
pub fn cover(pen: Pen, opening: F64) {
  if opening >= 1.0 { return }

  pen.save()
  pen.begin_path()
  circle(pen, center, inside_radius + 0.01)
  circle(pen, center, inside_radius * opening)
  pen.clip(:evenodd)
  disc(pen, center, planet_radius, "#191a44")
  for blade in 0..12 {
    hub = Vector.polar(F64(blade) * tau / 12.0 + opening, 2.2)
    ring(pen, hub, 2.2, Color.fit.with(0.06), 0.025)
  }

  write(pen, "?", center, 3.6, Color.fit.with(0.13))
  spots(pen)
  pen.restore()
}

pub fn spots(pen: Pen) {
  pen.begin_path()
  for spot in grid.all_spots { circle(pen, spot.position(), 0.05) }
  pen.fill_style = Color.white.with(0.4)
  pen.fill()
}

// A pulsing ring says that a magnet is buried here.
pub fn hint(pen: Pen, at: Vector, seconds: F64) {
  glow(pen, at, 0.0, 0.8, :fit, 0.5 + 0.2 * (seconds * 3.0).sin())
  ring(pen, at, 0.55, Color.fit.with(1.0), 0.06)
}
