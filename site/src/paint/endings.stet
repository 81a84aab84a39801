// The marks at the ends of traces that don't land.
import browser
import ../reading { Reading }
import ../trace { Trace }
import ../vector { Vector }
import ./shapes { Color, Pen, disc, path, placed, ring, stroke, write }

pub const dead_end_radius = 0.17

// A faded trace's cross is drawn later, over all of these.
pub fn mark(pen: Pen, trace: Trace, color: Color, opacity: F64) {
  match trace.ending {
    :landed => return
    :escaped => exit_arrow(pen, trace, color, opacity)
    :faded => caption(pen, trace.end(), if fades_at_once(trace) { 0.75 } else { 0.42 }, opacity)
  }
}

// Whether either stream's mark is where the puff's own tag would be.
pub fn crowds_tag(reading: Reading) -> Bool {
  reading is :streams(along, against) and (fades_at_once(along) or fades_at_once(against))
}

fn fades_at_once(trace: Trace) -> Bool {
  trace.ending == :faded and trace.end().distance_to(trace.points[0]) < 0.38
}

// A crossed ring marks a place where the field is too weak to follow.
pub fn dead_end(pen: Pen, at: Vector, color: Color, opacity: F64) {
  disc(pen, at, dead_end_radius, Color.night.with(opacity))
  ring(pen, at, dead_end_radius, color.with(opacity), 0.035)
  cross(pen, at, Color.white.with(opacity))
}

pub fn cross(pen: Pen, at: Vector, color: Str) {
  pen.begin_path()
  for slope in [-1.0, 1.0] {
    arm = Vector { x: 0.07, y: 0.07 * slope }
    path(pen, [at - arm, at + arm])
  }

  stroke(pen, color, 0.045)
}

fn caption(pen: Pen, end: Vector, distance: F64, opacity: F64) {
  at = Vector { x: end.x.clamp(-5.2, 5.2), y: end.y - distance.copysign(end.y) }
  write(pen, "too weak", at, 0.26, Color.white.with(0.7 * opacity))
}

// Two chevrons mark the place where a stream leaves the picture.
fn exit_arrow(pen: Pen, trace: Trace, color: Color, opacity: F64) {
  before = trace.points[max(trace.points.size - 2, 0)]
  placed(pen, trace.end(), (trace.end() - before).angle(), () => {
    pen.begin_path()
    for x in [-0.12, -0.3] {
      path(pen, [Vector { x: x - 0.15, y: -0.15 }, Vector { x }, Vector { x: x - 0.15, y: 0.15 }])
    }

    stroke(pen, color.with(opacity), 0.055)
  })
}
