// The whole field, as it's shown after the reveal.
import browser
import ../field_map { FieldMap }
import ../trace { Trace }
import ../vector { Vector }
import ./endings { Layer }
import ./shapes { Color, Pen, circle, disc, path, scatter, stroke }

const corner_distance = 8.6
const cross_radius = 0.13
const points_between_sparks = 26

// The field spreads out from the middle as `growth` goes from 0 to 1.
pub fn draw(pen: Pen, map: FieldMap, growth: F64) {
  pen.save()
  pen.begin_path()
  circle(pen, Vector {}, growth * corner_distance)
  pen.clip()
  dead_zones(pen, map)
  for line in map.lines {
    for half in [line.against, line.along] { line_through(pen, half.points) }
  }

  pen.restore()
}

pub fn crosses(pen: Pen, layer: Layer, map: FieldMap, growth: F64) {
  for line in map.lines {
    for half in [line.against, line.along] {
      if half.ending == :faded and half.end().length() < growth * corner_distance {
        cross(pen, layer, half)
      }
    }
  }
}

// A dark disc lets the cross show over anything. The line goes on across it, to meet the cross.
fn cross(pen: Pen, layer: Layer, half: Trace) {
  if layer == :arms { return endings.cross(pen, half.end(), Color.fit.with(0.9)) }
  (end, before) = (half.end(), half.points[max(half.points.size - 2, 0)])
  disc(pen, end, cross_radius, Color.night.with(1.0))
  line_through(pen, [end + (before - end).with_length(cross_radius), end])
}

fn line_through(pen: Pen, points: [Vector]) {
  pen.begin_path()
  path(pen, points)
  stroke(pen, Color.fit.with(0.4), 0.028)
}

fn dead_zones(pen: Pen, map: FieldMap) {
  pen.begin_path()
  for point in map.dead_points { pen.rect(point.x - 0.017, point.y - 0.017, 0.034, 0.034) }
  pen.fill_style = Color.fit.with(0.28)
  pen.fill()
}

// Sparks run along the lines, from the north poles to the south.
pub fn sparks(pen: Pen, map: FieldMap, growth: F64, seconds: F64) {
  pen.fill_style = Color.white.with(0.9)
  for number, line in map.lines {
    points = line.against.points.reversed() + line.along.points[1..]
    gone = seconds * 9.0 + scatter(number) * F64(points_between_sparks)
    first = gone.floor().to_int_clamped(0) % points_between_sparks
    for i in first..points.size - 1 by points_between_sparks {
      at = points[i] + (points[i + 1] - points[i]) * gone.floor_mod(1.0)
      if at.length() > growth * corner_distance { continue }
      pen.begin_path()
      circle(pen, at, 0.034)
      pen.fill()
    }
  }
}
