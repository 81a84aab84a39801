// A puff's particles, and how they end: in an aurora, at an arrow, or with the words "too weak".
import browser
import ../timing { Timing }
import ../trace { Trace, Way }
import ../vector { Vector }
import ../world { planet_radius }
import ./layout { Caption }
import ./marks { Stream, exit_arrow_setback }
import ./shapes { Color, Pen, circle, glow, path, placed, scatter, stroke, write }

// In grid steps a second.
const speed = 3.4
const particle_gap = 0.06

// A stream has the color of the pole that it's heading for.
pub table color_of(way: Way) -> Color {
  :along   => :south
  :against => :north
}

pub fn stream(pen: Pen, it: Stream, timing: Timing) {
  trace = it.trace
  age = timing.age_of(it.puff)
  distances = running_distances(trace.points)
  front = age * speed
  color = color_of(it.way)

  pen.global_composite_operation = :lighter
  pen.begin_path()
  path(pen, trace.points[..distances.partition_point(distance => distance <= front)])
  stroke(pen, color.with(0.07), 0.3)
  stroke(pen, color.with(0.5), 0.028)
  specks = particles(trace, distances, front)
  dots(pen, specks, 2.6, color.with(0.13))
  dots(pen, specks, 1.0, color.with(0.85))

  if trace.ending == :landed { aurora(pen, trace.end(), color, arrival(it, timing), age) }
  pen.global_composite_operation = :source_over
}

// This goes from 0 to 1 as the first particles reach the end.
pub fn arrival(it: Stream, timing: Timing) -> F64 {
  length = running_distances(it.trace.points)[it.trace.points.size - 1]
  (timing.age_of(it.puff) * speed - length).clamp(0.0, 1.0)
}

fn running_distances(points: [Vector]) -> List<F64> {
  var distances: List<F64> = [0.0]
  for i in 1..points.size {
    distances.push(distances[i - 1] + points[i - 1].distance_to(points[i]))
  }

  distances
}

data Speck { at: Vector, radius: F64 }

// Particles leave the puff one after another, and spiral round the line as real ones do. The spiral
// tightens toward the end, so that they all arrive where the trace does.
fn particles(trace: Trace, distances: [F64], front: F64) -> List<Speck> {
  length = distances[distances.size - 1]
  oldest = ((front - length) / particle_gap).ceil().to_int_clamped(0)
  newest = (front / particle_gap).floor().to_int_clamped(0)

  var specks = List<Speck>()
  for number in oldest..=newest {
    gone = front - F64(number) * particle_gap
    next = distances.partition_point(distance => distance <= gone)
    if not (0 < next < distances.size) { continue }

    forward = (trace.points[next] - trace.points[next - 1]).with_length(1.0)
    room = min((length - gone) / 1.2, 1.0)
    swing = (gone * 6.0 + F64(number) * 2.4).sin() * (0.04 + 0.17 * scatter(number)) * room
    at = trace.points[next - 1] + forward * (gone - distances[next - 1])
    dimming = if trace.ending == :faded { room } else { 1.0 }
    specks.push(Speck {
      at: at + Vector { x: -forward.y, y: forward.x } * swing,
      radius: (0.016 + 0.026 * scatter(number + 500)) * dimming,
    })
  }

  specks
}

fn dots(pen: Pen, specks: [Speck], scale: F64, color: Str) {
  pen.begin_path()
  for speck in specks { circle(pen, speck.at, speck.radius * scale) }
  pen.fill_style = color
  pen.fill()
}

// A curtain of rays that ripples over the ground, within about the patch of `Stream.aurora`.
fn aurora(pen: Pen, foot: Vector, color: Color, strength: F64, seconds: F64) {
  if strength == 0.0 { return }

  glow(pen, foot, 0.0, 0.9, color, 0.5 * strength)
  fade = pen.create_radial_gradient(0, 0, planet_radius, 0, 0, planet_radius + 1.3)
  fade.add_color_stop(0, color.with(0.95))
  fade.add_color_stop(0.35, color.with(0.5))
  fade.add_color_stop(1, "rgb(130 110 255 / 0)")
  pen.stroke_style = fade
  pen.line_width = 0.06
  for ray in -13..=13 {
    angle = foot.angle() + F64(ray) * 0.015
    bell = (-F64(ray * ray) / 80.0).exp()
    ripple = (F64(ray) * 0.8 + seconds * 2.1).sin() * (F64(ray) * 0.35 - seconds * 1.3).cos()
    height = strength * (0.45 + 0.7 * bell) * (1.0 + 0.3 * ripple)
    pen.global_alpha = bell * (0.6 + 0.25 * ripple)
    pen.begin_path()
    path(pen, [Vector.polar(angle, planet_radius), Vector.polar(angle, planet_radius + height)])
    pen.stroke()
  }

  pen.global_alpha = 1.0
  glow(pen, foot, 0.04, 0.2, :white, strength)
}

// Two chevrons mark the place where a stream leaves the picture.
pub fn exit_arrow(pen: Pen, it: Stream, timing: Timing) {
  if it.exit_arrow() is none { return }
  placed(pen, it.trace.end(), it.trace.last_heading(), () => {
    pen.begin_path()
    for x in [0.2 - exit_arrow_setback, 0.02 - exit_arrow_setback] {
      path(pen, [Vector { x: x - 0.15, y: -0.15 }, Vector { x }, Vector { x: x - 0.15, y: 0.15 }])
    }

    stroke(pen, color_of(it.way).with(arrival(it, timing)), 0.055)
  })
}

pub fn caption(pen: Pen, it: Caption, timing: Timing) {
  color = Color.white.with(0.7 * arrival(it.stream, timing))
  write(pen, "too weak", it.patch.middle, 2.0 * it.patch.half_size.y, color)
}
