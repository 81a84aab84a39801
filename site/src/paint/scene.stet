// Puts one planet's picture together, from the back to the front.
import browser
import ../comparison { Comparison, Observation }
import ../round { Round }
import ../timing { Timing }
import ../world { Side, sky_reach }
import ./bars
import ./shapes { Pen }
import ./instruments
import ./planet
import ./streams

pub fn draw(pen: Pen, side: Side, round: Round, comparison: Comparison, timing: Timing) {
  scale = F64(pen.canvas.width) / (2.0 * sky_reach)
  pen.set_transform(scale, 0, 0, scale, scale * sky_reach, scale * sky_reach)
  pen.line_cap = :round
  pen.line_join = :round

  planet.sky(pen)
  planet.ground(pen)
  if side == :mystery { planet.cover(pen, 0.0) }
  planet.spots(pen)
  if side == :yours {
    for magnet in round.bench.guess.all { bars.magnet(pen, magnet) }
  }

  observations(pen, side, comparison.observations, timing)
}

// All the streams go first, so that none is drawn across a probe.
fn observations(pen: Pen, side: Side, all: [Observation], timing: Timing) {
  for observation in all {
    :streams(along, against) = observation.reading_on(side) else continue
    age = timing.age_of(observation.probe.name)
    streams.stream(pen, along, :along, age)
    streams.stream(pen, against, :against, age)
  }

  for observation in all {
    age = timing.age_of(observation.probe.name)
    match observation.reading_on(side) {
      :needle(angle) => instruments.compass(pen, observation.probe, angle, age)
      :streams(_, _) => instruments.puff(pen, observation.probe, age)
    }
  }
}
