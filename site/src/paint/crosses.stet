// A cross marks a place where the field is too weak to follow.
import browser
import ../timing { Timing }
import ../vector { Vector }
import ./field_lines
import ./marks { Cross, cross_radius, cross_rim, line_cross_radius }
import ./shapes { Color, Pen, disc, path, ring, stroke }
import ./streams

// Every cross's disc is drawn before any cross's arms, so that one doesn't hide another.
pub fn draw(pen: Pen, all: [Cross], growth: F64, timing: Timing) {
  for it in all {
    if is_showing(it, growth) { backing(pen, it, opacity_of(it, timing)) }
  }

  for it in all {
    if is_showing(it, growth) { arms(pen, it, opacity_of(it, timing)) }
  }
}

// A field line's cross waits for the field to spread that far.
fn is_showing(it: Cross, growth: F64) -> Bool {
  it.cause is not :field_line(_) or it.at.length() < field_lines.reach_at(growth)
}

// An outline's cross is dim, and a stream's appears as its first particles arrive.
fn opacity_of(it: Cross, timing: Timing) -> F64 {
  if it.is_outline { return 0.5 }
  match it.cause {
    :stream(stream) => streams.arrival(stream, timing)
    :field_line(_) => 0.9
    :compass | :curtain => 1.0
  }
}

// A dark disc lets the cross show over anything, even if it's only an outline's.
fn backing(pen: Pen, it: Cross, opacity: F64) {
  // A field line goes on across the disc, to meet its cross.
  if it.cause is :field_line(before) {
    disc(pen, it.at, line_cross_radius, Color.night.with(1.0))
    field_lines.line_through(pen, [it.at + (before - it.at).with_length(line_cross_radius), it.at])
    return
  }

  if it.is_outline { disc(pen, it.at, cross_radius, Color.night.with(1.0)) }
  disc(pen, it.at, cross_radius, Color.night.with(opacity))
  color = if it.cause is :stream(stream) { streams.color_of(stream.way) } else { Color.white }
  ring(pen, it.at, cross_radius, color.with(opacity), cross_rim)
}

fn arms(pen: Pen, it: Cross, opacity: F64) {
  pen.begin_path()
  for slope in [-1.0, 1.0] {
    arm = Vector { x: 0.07, y: 0.07 * slope }
    path(pen, [it.at - arm, it.at + arm])
  }

  color = if it.cause is :field_line(_) { Color.fit } else { Color.white }
  stroke(pen, color.with(opacity), 0.045)
}
