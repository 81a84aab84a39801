// Sparks that fly from the planet when every magnet has been found.
import browser
import math { tau }
import ../vector { Vector }
import ../world { planet_radius }
import ./shapes { Color, Pen, path, scatter, stroke }

const colors = [Color.north, Color.south, Color.mismatch, Color.fit]

// They've all gone by the time that `progress` reaches 1.
pub fn draw(pen: Pen, progress: F64) {
  if progress >= 1.0 { return }

  for spark in 0..160 {
    life = ((progress - 0.4 * scatter(spark + 300)) / 0.6).clamp(0.0, 1.0)
    if life == 0.0 { continue }

    angle = scatter(spark + 700) * tau
    height = (1.0 - (1.0 - life).powi(2)) * (1.0 + 2.6 * scatter(spark + 1100))
    pen.begin_path()
    path(pen, [0.8, 1.0].map(share => Vector.polar(angle, planet_radius + height * share)))
    stroke(pen, colors[spark % colors.size].with(1.0 - life), 0.07)
  }
}
