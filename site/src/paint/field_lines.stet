// The whole field, as it's shown after the reveal.
import browser
import ../field_map { FieldMap }
import ../vector { Vector }
import ./shapes { Color, Pen, circle, path, scatter, stroke }

const corner_distance = 8.6
const points_between_sparks = 26

// The field spreads out from the middle as `growth` goes from 0 to 1.
pub fn reach_at(growth: F64) -> F64 { growth * corner_distance }

pub fn draw(pen: Pen, map: FieldMap, growth: F64) {
  pen.save()
  pen.begin_path()
  circle(pen, Vector {}, reach_at(growth))
  pen.clip()
  dead_zones(pen, map)
  for line in map.lines {
    for half in [line.against, line.along] { line_through(pen, half.points) }
  }

  pen.restore()
}

pub fn line_through(pen: Pen, points: [Vector]) {
  pen.begin_path()
  path(pen, points)
  stroke(pen, Color.fit.with(0.4), 0.028)
}

fn dead_zones(pen: Pen, map: FieldMap) {
  pen.begin_path()
  for point in map.dead_points { pen.rect(point.x - 0.017, point.y - 0.017, 0.034, 0.034) }
  pen.fill_style = Color.fit.with(0.28)
  pen.fill()
}

// Sparks run along the lines, from the north poles to the south.
pub fn sparks(pen: Pen, map: FieldMap, growth: F64, seconds: F64) {
  pen.fill_style = Color.white.with(0.9)
  for number, line in map.lines {
    points = line.against.points.reversed() + line.along.points[1..]
    gone = seconds * 9.0 + scatter(number) * F64(points_between_sparks)
    first = gone.floor().to_int_clamped(0) % points_between_sparks
    for i in first..points.size - 1 by points_between_sparks {
      at = points[i] + (points[i + 1] - points[i]) * gone.floor_mod(1.0)
      if at.length() > reach_at(growth) { continue }
      pen.begin_path()
      circle(pen, at, 0.034)
      pen.fill()
    }
  }
}
