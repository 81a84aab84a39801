// Puts one planet's picture together, from the back to the front.
import browser
import ../field_map { FieldMap }
import ../round { Round }
import ../session { Session }
import ../timing { Pose, Timing }
import ../world { Side }
import ./backdrop { Backdrop }
import ./bar_magnets
import ./crosses
import ./curtain
import ./field_lines
import ./fireworks
import ./instruments
import ./layout { Layout }
import ./marks { Figure, Marker, Marks }
import ./mismatch
import ./planet
import ./shapes { Pen, use_planet_units }
import ./streams

// `map` is this planet's whole field, which there's none of until the reveal.
pub fn draw(
  pen: Pen,
  edit backdrop: Backdrop,
  side: Side,
  session: Session,
  map: FieldMap?,
  marks: Marks,
  layout: Layout,
  timing: Timing,
) {
  growth = timing.reveal_progress(2.6)
  backdrop.copy_to(pen, map, growth)
  use_planet_units(pen)
  if map is some(whole) { field_lines.sparks(pen, whole, growth, timing.now) }
  if side == :mystery { mystery_inside(pen, session.round, timing) }
  if not session.round.is_revealed() {
    for spot in session.round.hints { planet.hint(pen, spot.position(), timing.now) }
  }

  curtain.draw(pen, marks, layout.captions, timing.now)
  observations(pen, marks, timing)
  if session.round.is_solved() { fireworks.draw(pen, timing.reveal_progress(2.8)) }
  if side == :yours { your_magnets(pen, session, timing) }
  if session.selected_probe is some(name) and session.round.bench.sources.get(name) is some(it) {
    instruments.selection(pen, it)
  }

  for figure in marks.figures {
    for it in figure.streams { streams.exit_arrow(pen, it, timing) }
  }

  labels(pen, marks.marker, layout, timing)

  // The crosses come last, so that nothing can hide one.
  crosses.draw(pen, marks.crosses, growth, timing)
}

// The hidden magnets aren't drawn at all until the reveal, even under the cover.
fn mystery_inside(pen: Pen, round: Round, timing: Timing) {
  if round.is_revealed() {
    for magnet in round.hidden.all { bar_magnets.magnet(pen, Pose.of(magnet)) }
  }

  planet.cover(pen, timing.reveal_progress(1.3))
}

fn your_magnets(pen: Pen, session: Session, timing: Timing) {
  for pose in timing.poses { bar_magnets.magnet(pen, pose) }
  if session.round.is_revealed() {
    for magnet in session.round.missed() { bar_magnets.outline(pen, Pose.of(magnet)) }
  }

  if timing.poses.get(session.selected_magnet) is some(pose) { bar_magnets.knob(pen, pose) }
}

// Each layer is finished before the next, so that no stream is drawn across a probe.
fn observations(pen: Pen, marks: Marks, timing: Timing) {
  marker = marks.marker else return
  for figure in marks.figures {
    for it in figure.outlines { mismatch.target_stream(pen, it) }
  }

  if marker.gap is some(gap) { mismatch.gap(pen, gap) }
  for figure in marks.figures {
    for it in figure.streams { streams.stream(pen, it, timing) }
  }

  // The marked probe comes last, so that no other lies over it.
  for is_marked in [false, true] {
    for figure in marks.figures {
      if (figure.probe == marker.probe) == is_marked { probe(pen, figure, timing) }
    }
  }

  mismatch.ring(pen, marker, timing.now)
}

fn probe(pen: Pen, figure: Figure, timing: Timing) {
  it = figure.probe else return
  age = timing.age_of(it.name)
  match it.name.kind {
    :compass => instruments.compass(pen, it, figure.needle, age)
    :puff => instruments.puff(pen, it, age)
  }

  if figure.rim_arrow is some(arrow) { mismatch.target_needle(pen, arrow) }
}

// These go over the rings, so that no ring cuts one.
fn labels(pen: Pen, marker: Marker?, layout: Layout, timing: Timing) {
  for it in layout.captions { streams.caption(pen, it, timing) }
  for tag in layout.tags { instruments.tag(pen, tag) }
  if marker is some(it) and layout.flag is some(place) { mismatch.flag(pen, it, place) }
}
