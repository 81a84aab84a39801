// Puts one planet's picture together, from the back to the front.
import browser
import ../comparison { Observation }
import ../field_map { FieldMap }
import ../round { Round }
import ../session { Session }
import ../sight { Sight }
import ../timing { Pose, Timing }
import ../trace { Trace, Way }
import ../world { Side }
import ./backdrop { Backdrop }
import ./bars
import ./curtain
import ./endings { Layer }
import ./field_lines
import ./fireworks
import ./instruments
import ./layout { Layout }
import ./mismatch
import ./planet
import ./shapes { Pen, use_planet_units }
import ./streams

// `map` is this planet's whole field, which there's none of until the reveal.
pub fn draw(
  pen: Pen,
  edit backdrop: Backdrop,
  side: Side,
  session: Session,
  sight: Sight,
  map: FieldMap?,
  layout: Layout,
  timing: Timing,
) {
  growth = timing.reveal_progress(2.6)
  backdrop.copy_to(pen, map, growth)
  use_planet_units(pen)
  if map is some(whole) { field_lines.sparks(pen, whole, growth, timing.now) }
  if side == :mystery { mystery_inside(pen, session.round, timing) }
  if not session.round.is_revealed() {
    for spot in session.round.hints { planet.hint(pen, spot.position(), timing.now) }
  }

  curtain.draw(pen, side, sight, layout.captions, timing.now)
  observations(pen, side, sight, timing)
  if session.round.is_solved() { fireworks.draw(pen, timing.reveal_progress(2.8)) }
  if side == :yours { your_magnets(pen, session, timing) }
  if session.selected_probe is some(name) and session.round.bench.probes.get(name) is some(it) {
    instruments.selection(pen, it)
  }

  each_stream(sight.in_full, side, timing, (trace, way, age) => {
    if trace.ending != :escaped { return }
    endings.exit_arrow(pen, trace, streams.color_of(way), streams.arrival(trace, age))
  })

  labels(pen, sight, layout, timing)

  // The crosses come last, so that nothing can hide one.
  for layer in Layer.all {
    if map is some(whole) { field_lines.crosses(pen, layer, whole, growth) }
    crosses(pen, layer, side, sight.in_full, timing)
  }
}

// The hidden magnets aren't drawn at all until the reveal, even under the cover.
fn mystery_inside(pen: Pen, round: Round, timing: Timing) {
  if round.is_revealed() {
    for magnet in round.hidden.all { bars.magnet(pen, Pose.of(magnet)) }
  }

  planet.cover(pen, timing.reveal_progress(1.3))
}

fn your_magnets(pen: Pen, session: Session, timing: Timing) {
  for pose in timing.poses { bars.magnet(pen, pose) }
  if session.round.is_revealed() {
    for magnet in session.round.missed() { bars.outline(pen, Pose.of(magnet)) }
  }

  if timing.poses.get(session.selected_magnet) is some(pose) { bars.knob(pen, pose) }
}

// Each layer is finished before the next, so that no stream is drawn across a probe.
fn observations(pen: Pen, side: Side, sight: Sight, timing: Timing) {
  all = sight.in_full
  if side == :yours {
    for it in all { mismatch.target_streams(pen, it) }
    if sight.worst is some(worst) and sight.shows_in_full(worst) { mismatch.gap(pen, worst) }
  }

  each_stream(all, side, timing, (trace, way, age) => streams.stream(pen, trace, way, age))
  worst = sight.worst else return

  // The marked probe comes last, so that no other lies over it.
  for it in sight.observations {
    if it.source != worst.source { probe(pen, it, side, timing) }
  }

  probe(pen, worst, side, timing)
  mismatch.ring(pen, worst, timing.now)
}

// These go over the rings, so that no ring cuts one.
fn labels(pen: Pen, sight: Sight, layout: Layout, timing: Timing) {
  for it in layout.captions {
    endings.caption(
      pen,
      it.patch.middle,
      streams.arrival(it.stream.trace, timing.age_of(it.stream.puff)),
    )
  }

  for tag in layout.tags { instruments.tag(pen, tag) }
  if sight.worst is some(worst) and layout.flag is some(place) { mismatch.flag(pen, worst, place) }
}

fn crosses(pen: Pen, layer: Layer, side: Side, all: [Observation], timing: Timing) {
  for it in all {
    if side == :yours { mismatch.target_endings(pen, layer, it) }
    if it.reading_on(side) is :needle(none) and it.source is :probe(compass) {
      endings.dead_end(pen, layer, compass.at, :white, 1.0)
    }

    if it.reading_on(side) is :curtain(own) {
      for at in own.crosses() { endings.dead_end(pen, layer, at, :white, 1.0) }
    }
  }

  each_stream(all, side, timing, (trace, way, age) => {
    if trace.ending != :faded { return }
    endings.dead_end(pen, layer, trace.end(), streams.color_of(way), streams.arrival(trace, age))
  })
}

fn each_stream(all: [Observation], side: Side, timing: Timing, paint: fn(Trace, Way, F64)) {
  for observation in all {
    :streams(along, against) = observation.reading_on(side) else continue
    puff = observation.probe() else continue
    age = timing.age_of(puff.name)
    paint(along, :along, age)
    paint(against, :against, age)
  }
}

fn probe(pen: Pen, observation: Observation, side: Side, timing: Timing) {
  it = observation.probe() else return
  age = timing.age_of(it.name)
  if observation.reading_on(side) is :needle(angle) {
    instruments.compass(pen, it, angle, age)
  } else {
    instruments.puff(pen, it, age)
  }

  if side == :yours { mismatch.target_needle(pen, it, observation) }
}
