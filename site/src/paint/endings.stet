// The marks at the ends of traces that don't land.
import browser
import ../trace { Trace }
import ../vector { Vector }
import ./shapes { Color, Pen, disc, path, placed, ring, stroke, write }

pub const dead_end_radius = 0.17

// Every cross's disc is drawn before any cross's arms, so that one doesn't hide another.
pub type Layer = discs | arms

// A crossed ring marks a place where the field is too weak to follow.
pub fn dead_end(pen: Pen, layer: Layer, at: Vector, color: Color, opacity: F64) {
  if layer == :arms { return cross(pen, at, Color.white.with(opacity)) }
  disc(pen, at, dead_end_radius, Color.night.with(opacity))
  ring(pen, at, dead_end_radius, color.with(opacity), 0.035)
}

pub fn cross(pen: Pen, at: Vector, color: Str) {
  pen.begin_path()
  for slope in [-1.0, 1.0] {
    arm = Vector { x: 0.07, y: 0.07 * slope }
    path(pen, [at - arm, at + arm])
  }

  stroke(pen, color, 0.045)
}

pub fn caption(pen: Pen, at: Vector, opacity: F64) {
  write(pen, "too weak", at, 0.26, Color.white.with(0.7 * opacity))
}

// Two chevrons mark the place where a stream leaves the picture.
pub fn exit_arrow(pen: Pen, trace: Trace, color: Color, opacity: F64) {
  placed(pen, trace.end(), trace.last_heading(), () => {
    pen.begin_path()
    for x in [-0.12, -0.3] {
      path(pen, [Vector { x: x - 0.15, y: -0.15 }, Vector { x }, Vector { x: x - 0.15, y: 0.15 }])
    }

    stroke(pen, color.with(opacity), 0.055)
  })
}
