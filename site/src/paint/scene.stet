// Puts one planet's picture together, from the back to the front.
import browser
import ../comparison { Comparison, Observation }
import ../session { Session }
import ../timing { Timing }
import ../trace { Trace, Way }
import ../world { Side, sky_reach }
import ./bars
import ./shapes { Pen }
import ./endings
import ./instruments
import ./mismatch
import ./planet
import ./streams

pub fn draw(pen: Pen, side: Side, session: Session, comparison: Comparison, timing: Timing) {
  scale = F64(pen.canvas.width) / (2.0 * sky_reach)
  pen.set_transform(scale, 0, 0, scale, scale * sky_reach, scale * sky_reach)
  pen.line_cap = :round
  pen.line_join = :round

  planet.sky(pen)
  planet.ground(pen)
  if side == :mystery { planet.cover(pen, 0.0) }
  planet.spots(pen)
  observations(pen, side, comparison, timing)
  if session.selected_probe is some(name) and session.round.bench.probes.get(name) is some(it) {
    instruments.selection(pen, it)
  }

  if side == :yours {
    for pose in timing.poses { bars.magnet(pen, pose) }
    if timing.poses.get(session.selected_magnet) is some(pose) { bars.knob(pen, pose) }
  }
}

// Each layer is finished before the next, so that no stream is drawn across a probe, and nothing
// hides the mark at the end of a trace.
fn observations(pen: Pen, side: Side, comparison: Comparison, timing: Timing) {
  all = comparison.observations
  if side == :yours {
    for it in all { mismatch.target_streams(pen, it) }
    if comparison.worst() is some(worst) { mismatch.gap(pen, worst) }
  }

  each_stream(all, side, timing, (trace, way, age) => streams.stream(pen, trace, way, age))
  for it in all { probe(pen, it, side, timing.age_of(it.probe.name)) }
  if comparison.worst() is some(worst) { mismatch.marker(pen, worst, timing.now) }
  each_stream(all, side, timing, (trace, way, age) => {
    endings.mark(pen, trace, streams.color_of(way), streams.arrival(trace, age))
  })
}

fn each_stream(all: [Observation], side: Side, timing: Timing, paint: fn(Trace, Way, F64)) {
  for observation in all {
    :streams(along, against) = observation.reading_on(side) else continue
    age = timing.age_of(observation.probe.name)
    paint(along, :along, age)
    paint(against, :against, age)
  }
}

fn probe(pen: Pen, observation: Observation, side: Side, age: F64) {
  match observation.reading_on(side) {
    :needle(angle) => instruments.compass(pen, observation.probe, angle, age)
    :streams(along, against) => {
      is_dead = endings.fades_at_once(along) or endings.fades_at_once(against)
      instruments.puff(pen, observation.probe, is_dead, age)
    }
  }

  if side == :yours { mismatch.target_needle(pen, observation) }
}
