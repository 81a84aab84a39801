// Bar magnets.
import browser
import math { pi }
import ../magnets { Magnet, half_length }
import ../vector { Vector }
import ./shapes { Color, Pen, placed, write }

const half_width = 0.18
const reach = half_length + 0.11

pub fn magnet(pen: Pen, magnet: Magnet) {
  (center, angle) = (magnet.spot.position(), magnet.heading.angle())
  half(pen, center, angle, :north)
  half(pen, center, angle + pi, :south)
  write(pen, "N", center + Vector.polar(angle, reach / 2.0), 0.27, Color.night.with(0.85))
  write(pen, "S", center - Vector.polar(angle, reach / 2.0), 0.27, Color.night.with(0.85))
}

fn half(pen: Pen, center: Vector, angle: F64, color: Color) {
  placed(pen, center, angle, () => {
    pen.begin_path()
    pen.round_rect(0, -half_width, reach, 2.0 * half_width, [0.0, 0.08, 0.08, 0.0])
    pen.fill_style = color.with(1.0)
    pen.fill()
  })
}
