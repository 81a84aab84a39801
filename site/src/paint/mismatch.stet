// What helps a visitor to compare the planets: outlines to aim for, and the mismatch marker.
import browser
import math { tau }
import ../comparison { Observation }
import ../probes { Probe }
import ../trace { Trace, Way }
import ../vector { Vector, turn_between }
import ../world { planet_radius }
import ./endings { Layer }
import ./flag { Flag, label_half_size }
import ./instruments { dial_radius }
import ./marks { Ring }
import ./shapes { Color, Pen, disc, path, placed, polygon, stroke, write }
import ./streams

const track_radius = planet_radius - 0.34

// These three outline the mystery planet's readings, for drawing on your planet.
pub fn target_streams(pen: Pen, observation: Observation) {
  :streams(along, against) = observation.real else return
  target_stream(pen, along, streams.color_of(:along))
  target_stream(pen, against, streams.color_of(:against))
}

pub fn target_endings(pen: Pen, layer: Layer, observation: Observation) {
  if observation.real is :curtain(curtain) {
    for at in curtain.crosses() { target_cross(pen, layer, at, :white) }
  }

  :streams(along, against) = observation.real else return
  for (trace, way) in [(along, Way.along), (against, Way.against)] {
    if trace.ending == :faded { target_cross(pen, layer, trace.end(), streams.color_of(way)) }
  }
}

// An outline's cross is dim, and is on a dark disc that lets it show over anything.
fn target_cross(pen: Pen, layer: Layer, at: Vector, color: Color) {
  if layer == :discs {
    disc(pen, at, endings.dead_end_radius, Color.night.with(1.0))
  }

  endings.dead_end(pen, layer, at, color, 0.5)
}

pub fn target_needle(pen: Pen, probe: Probe, observation: Observation) {
  :needle(some(angle)) = observation.real else return
  pointer(pen, probe.at, angle, dial_radius + 0.02, :north)
}

fn target_stream(pen: Pen, trace: Trace, color: Color) {
  pen.set_line_dash([0.07, 0.13])
  pen.begin_path()
  path(pen, trace.points)
  stroke(pen, color.with(0.65), 0.04)
  pen.set_line_dash(List<F64>())
  if trace.ending == :landed {
    pointer(pen, Vector {}, trace.end().angle(), track_radius, color)
  }
}

// A small triangle that points away from a center.
fn pointer(pen: Pen, center: Vector, angle: F64, distance: F64, color: Color) {
  placed(pen, center + Vector.polar(angle, distance), angle, () => {
    polygon(pen, [(-0.04, -0.1), (0.26, 0.0), (-0.04, 0.1)], color.with(1.0))
  })
}

// An arc under the ground, from your aurora to where it should be.
pub fn gap(pen: Pen, worst: Observation) {
  (_, real, yours) = worst.worse_stream() else return
  if worst.fits() or real.ending != :landed or yours.ending != :landed { return }

  from = yours.end().angle()
  turn = turn_between(from, real.end().angle())
  pen.begin_path()
  path(pen, [yours.end()])
  pen.arc(0, 0, track_radius - 0.03, from, from + turn, counterclockwise: turn < 0.0)
  stroke(pen, Color.mismatch.with(0.9), 0.05)
}

// The marker is a ring round the worst-fitting observation, and a flag that points to it.
pub fn ring(pen: Pen, worst: Observation, seconds: F64) {
  at = worst.marked_point()
  for quarter in 0..4 {
    start = F64(quarter) * tau / 4.0 + seconds * 0.7
    pen.begin_path()
    pen.arc(at.x, at.y, Ring.round(worst).radius, start, start + 1.15)
    stroke(pen, marker_color(worst), 0.07)
  }
}

pub fn flag(pen: Pen, worst: Observation, place: Flag) {
  length = place.pointer_length
  placed(pen, place.tip, place.way.angle(), () => {
    polygon(pen, [(0.0, 0.0), (length, -0.16), (length, 0.16)], marker_color(worst))
  })

  (corner, size) = (place.middle - label_half_size, label_half_size * 2.0)
  pen.begin_path()
  pen.round_rect(corner.x, corner.y, size.x, size.y, 0.14)
  pen.fill_style = marker_color(worst)
  pen.fill()
  label = if worst.fits() { "Fits" } else { "Worst fit" }
  write(pen, label, place.middle, 0.28, Color.night.with(1.0))
}

fn marker_color(worst: Observation) -> Text {
  (if worst.fits() { Color.fit } else { Color.mismatch }).with(1.0)
}
