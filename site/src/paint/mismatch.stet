// What helps a visitor to compare the planets: outlines to aim for, and the mismatch marker.
import browser
import math { tau }
import ../vector { Vector, turn_between }
import ../world { planet_radius }
import ./flag { Flag, label_half_size }
import ./marks { Gap, Marker, RimArrow, Ring, Stream, rim_arrow_length, ring_width }
import ./shapes { Color, Pen, path, placed, polygon, stroke, write }
import ./streams

const track_radius = planet_radius - 0.34

// These two outline the mystery planet's readings, for drawing on your planet.
pub fn target_stream(pen: Pen, it: Stream) {
  color = streams.color_of(it.way)
  pen.set_line_dash([0.07, 0.13])
  pen.begin_path()
  path(pen, it.trace.points)
  stroke(pen, color.with(0.65), 0.04)
  pen.set_line_dash(List<F64>())
  if it.trace.ending == :landed {
    angle = it.trace.end().angle()
    pointer(pen, Vector.polar(angle, track_radius), angle, color)
  }
}

pub fn target_needle(pen: Pen, arrow: RimArrow) { pointer(pen, arrow.foot(), arrow.angle, :north) }

// A small triangle.
fn pointer(pen: Pen, foot: Vector, angle: F64, color: Color) {
  placed(pen, foot, angle, () => {
    polygon(pen, [(-0.04, -0.1), (rim_arrow_length, 0.0), (-0.04, 0.1)], color.with(1.0))
  })
}

pub fn gap(pen: Pen, it: Gap) {
  from = it.from.angle()
  turn = turn_between(from, it.to.angle())
  pen.begin_path()
  path(pen, [it.from])
  pen.arc(0, 0, track_radius - 0.03, from, from + turn, counterclockwise: turn < 0.0)
  stroke(pen, Color.mismatch.with(0.9), 0.05)
}

// The marker is a ring round the worst-fitting observation, and a flag that points to it.
pub fn ring(pen: Pen, marker: Marker, seconds: F64) {
  Ring { center, radius } = marker.ring
  for quarter in 0..4 {
    start = F64(quarter) * tau / 4.0 + seconds * 0.7
    pen.begin_path()
    pen.arc(center.x, center.y, radius, start, start + 1.15)
    stroke(pen, color_of(marker), ring_width)
  }
}

pub fn flag(pen: Pen, marker: Marker, place: Flag) {
  length = place.pointer_length
  placed(pen, place.tip, place.way.angle(), () => {
    polygon(pen, [(0.0, 0.0), (length, -0.16), (length, 0.16)], color_of(marker))
  })

  (corner, size) = (place.middle - label_half_size, label_half_size * 2.0)
  pen.begin_path()
  pen.round_rect(corner.x, corner.y, size.x, size.y, 0.14)
  pen.fill_style = color_of(marker)
  pen.fill()
  label = if marker.fits { "Fits" } else { "Worst fit" }
  write(pen, label, place.middle, 0.28, Color.night.with(1.0))
}

fn color_of(marker: Marker) -> Text {
  (if marker.fits { Color.fit } else { Color.mismatch }).with(1.0)
}
