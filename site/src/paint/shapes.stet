// Colors and small shapes that the other painters share. They all draw in the planet's own units.
import browser
import math { tau }
import ../vector { Vector }
import ../world { sky_reach }

pub type Pen = CanvasRenderingContext2D

// style.css has the first four as well, for the legend and the bars.
pub table Color | rgb: Str {
  north         | "255 92 157"
  south         | "61 245 184"
  mismatch      | "255 194 75"
  fit           | "143 216 255"
  white         | "240 243 255"
  night         | "8 9 26"
}

pub fn Color.with(self, opacity: F64) -> Text { "rgb({@rgb} / {opacity.to_fixed(3)})" }

pub fn use_planet_units(pen: Pen) {
  scale = F64(pen.canvas.width) / (2.0 * sky_reach)
  pen.set_transform(scale, 0, 0, scale, scale * sky_reach, scale * sky_reach)
  pen.line_cap = :round
  pen.line_join = :round
}

// Adds a circle to the current path.
pub fn circle(pen: Pen, center: Vector, radius: F64) {
  pen.move_to(center.x + radius, center.y)
  pen.arc(center.x, center.y, radius, 0, tau)
}

pub fn disc(pen: Pen, center: Vector, radius: F64, color: Str) {
  pen.begin_path()
  circle(pen, center, radius)
  pen.fill_style = color
  pen.fill()
}

pub fn ring(pen: Pen, center: Vector, radius: F64, color: Str, width: F64) {
  pen.begin_path()
  circle(pen, center, radius)
  stroke(pen, color, width)
}

// A disc that fades away between two distances from its center.
pub fn glow(pen: Pen, center: Vector, inner: F64, outer: F64, color: Color, opacity: F64) {
  fade = pen.create_radial_gradient(center.x, center.y, inner, center.x, center.y, outer)
  fade.add_color_stop(0, color.with(opacity))
  fade.add_color_stop(0.35, color.with(opacity * 0.35))
  fade.add_color_stop(1, color.with(0.0))
  pen.begin_path()
  circle(pen, center, outer)
  pen.fill_style = fade
  pen.fill()
}

// Adds a line through some points to the current path.
pub fn path(pen: Pen, points: [Vector]) {
  for i, point in points {
    if i == 0 { pen.move_to(point.x, point.y) } else { pen.line_to(point.x, point.y) }
  }
}

pub fn stroke(pen: Pen, color: Str, width: F64) {
  pen.stroke_style = color
  pen.line_width = width
  pen.stroke()
}

pub fn polygon(pen: Pen, corners: [(F64, F64)], color: Str) {
  pen.begin_path()
  for (x, y) in corners { pen.line_to(x, y) }
  pen.fill_style = color
  pen.fill()
}

// Draws with the origin moved to a point, and with the x axis turned to an angle.
pub fn placed(pen: Pen, origin: Vector, angle: F64, draw: fn()) {
  pen.save()
  pen.translate(origin.x, origin.y)
  pen.rotate(angle)
  draw()
  pen.restore()
}

// Browsers round tiny fonts badly, so this sets a large one and scales it down.
pub fn write(pen: Pen, text: Str, center: Vector, size: F64, color: Str) {
  placed(pen, center, 0.0, () => {
    pen.scale(size / 32.0, size / 32.0)
    pen.font = "700 32px system-ui, sans-serif"
    pen.text_align = :center
    pen.fill_style = color
    pen.fill_text(text, 0, 11.5)
  })
}

// A number from 0 to 1 that looks random, but is the same in every frame.
pub fn scatter(seed: Int) -> F64 { ((F64(seed) * 12.9898).sin() * 43758.5453).floor_mod(1.0) }
