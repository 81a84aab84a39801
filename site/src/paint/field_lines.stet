// The whole field, as it's shown after the reveal.
import browser
import ../field_map { FieldMap }
import ../vector { Vector }
import ./endings
import ./shapes { Color, Pen, circle, path, stroke }

// The field spreads out from the middle as `growth` goes from 0 to 1.
pub fn draw(pen: Pen, map: FieldMap, growth: F64, seconds: F64) {
  pen.save()
  pen.begin_path()
  circle(pen, Vector {}, growth * 9.0)
  pen.clip()
  dead_zones(pen, map)
  lines(pen, map, seconds)
  for line in map.lines {
    for half in [line.against, line.along] {
      if half.ending == :faded { endings.cross(pen, half.end(), Color.fit.with(0.9)) }
    }
  }

  pen.restore()
}

fn dead_zones(pen: Pen, map: FieldMap) {
  pen.begin_path()
  for point in map.dead_points { pen.rect(point.x - 0.017, point.y - 0.017, 0.034, 0.034) }
  pen.fill_style = Color.fit.with(0.28)
  pen.fill()
}

// Bright dashes run along the lines, from the north poles to the south.
fn lines(pen: Pen, map: FieldMap, seconds: F64) {
  pen.begin_path()
  for line in map.lines {
    path(pen, line.against.points.reversed() + line.along.points[1..])
  }

  stroke(pen, Color.fit.with(0.42), 0.026)
  pen.set_line_dash([0.22, 1.5])
  pen.line_dash_offset = -seconds * 0.9
  stroke(pen, Color.white.with(0.7), 0.034)
  pen.set_line_dash(List<F64>())
}
