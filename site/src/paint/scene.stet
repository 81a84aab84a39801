// Puts one planet's picture together, from the back to the front.
import browser
import ../round { Round }
import ../world { Side, sky_reach }
import ./bars
import ./pen { Pen }
import ./planet

pub fn draw(pen: Pen, side: Side, round: Round) {
  scale = F64(pen.canvas.width) / (2.0 * sky_reach)
  pen.set_transform(scale, 0, 0, scale, scale * sky_reach, scale * sky_reach)
  pen.line_cap = :round
  pen.line_join = :round

  planet.sky(pen)
  planet.ground(pen)
  if side == :mystery { planet.cover(pen, 0.0) }
  planet.spots(pen)
  if side == :yours {
    for magnet in round.bench.guess.all { bars.magnet(pen, magnet) }
  }
}
