// Where one planet's labels go, so that they can be read. Nothing here depends on the time or on
// what's selected, so a label keeps still until something is moved or left out.
import ../comparison { Observation }
import ../field_map { FieldMap }
import ../probes { Name, Probe }
import ../reading { Reading }
import ../sight { Sight }
import ../storm { Curtain }
import ../trace { Ending, Trace }
import ../vector { Vector }
import ../world { Side, planet_radius }
import ./flag { Flag, Surroundings }
import ./patch { Patch }
import ./skyline

pub const tag_radius = 0.2

// The storm's ring is on the ground, so its flag could reach in as far as a magnet.
const magnets_reach = Patch { middle: Vector {}, padding: 2.75 }

// The mismatch marker's ring is the widest of those round a probe.
pub fn ring_radius(it: Observation) -> F64 {
  if it.probe()?.name.kind == :compass { 0.72 } else { 0.45 }
}

pub data Tag { name: Name, patch: Patch }

// The words "too weak", for a stream that fades.
pub data Caption { puff: Name, stream: Trace, patch: Patch }

pub data Layout { captions: List<Caption>, tags: List<Tag>, flag: Flag? }

// Each kind of label makes way for those that are placed before it.
pub fn Layout.of(side: Side, sight: Sight, map: FieldMap?) -> Layout {
  all = sight.in_full
  crosses = all.flat_map(it => crosses_of(it, side)) + (map.map(field_crosses) else [])
  arrows = all.flat_map(it => arrows_of(it, side))
  captions = place_captions(sight, side, crosses)
  too_weak = captions.map(it => it.patch)
  tags = place_tags(sight, side, crosses + arrows + too_weak)

  worst = sight.worst else return Layout { captions, tags, flag: none }
  ground = Patch { middle: Vector {}, padding: planet_radius }
  bodies = sight.observations
    .filter_map(it => it.probe())
    .map(it => Patch { middle: it.at, padding: 0.42 })

  // The storm's flag has no probe of its own to spare, and spares all of theirs.
  spared = match worst.source {
    :probe(probe) => tags.filter(it => it.name == probe.name).map(it => it.patch)
    :storm => [magnets_reach] + bodies + tags.map(it => it.patch)
  }

  sky = Surroundings {
    crosses,
    writing: too_weak + spared,
    auroras: all.flat_map(it => auroras_of(it, side)) + marked_tops(worst, side),
    clutter: [ground] + bodies + arrows + tags.map(it => it.patch),
  }

  Layout { captions, tags, flag: Flag.beside(worst.marked_point(), ring_radius(worst), sky) }
}

fn streams_that(ending: Ending, reading: Reading) -> List<Trace> {
  :streams(along, against) = reading else return []
  [along, against].filter(stream => stream.ending == ending)
}

// Your planet shows the mystery planet's crosses too, at the ends of the dashed outlines.
fn crosses_of(it: Observation, side: Side) -> List<Patch> {
  if it.reading_on(side) is :needle(none) and it.source is :probe(compass) {
    return [Patch { middle: compass.at, padding: 0.19 }]
  }

  var middles = dead_ends(it.real)
  if side == :yours { middles += dead_ends(it.yours) }
  middles.map(middle => Patch { middle, padding: 0.19 })
}

fn dead_ends(reading: Reading) -> List<Vector> {
  if reading is :curtain(curtain) { return curtain.crosses() }
  streams_that(:faded, reading).map(stream => stream.end())
}

fn field_crosses(map: FieldMap) -> List<Patch> {
  halves = map.lines.flat_map(line => [line.against, line.along])
  halves.filter(it => it.ending == :faded).map(it => Patch { middle: it.end(), padding: 0.13 })
}

// A stream has an arrow where it leaves, and your compass has one for the mystery planet's needle.
fn arrows_of(it: Observation, side: Side) -> List<Patch> {
  if side == :yours and it.real is :needle(some(angle)) and it.source is :probe(compass) {
    return [Patch { middle: compass.at + Vector.polar(angle, 0.5), padding: 0.18 }]
  }

  streams_that(:escaped, it.reading_on(side)).map(stream => Patch {
    middle: stream.end() - Vector.polar(stream.last_heading(), 0.32),
    padding: 0.24,
  })
}

// This takes in the curtain of rays, and the glow round its foot.
fn auroras_of(it: Observation, side: Side) -> List<Patch> {
  streams_that(:landed, it.reading_on(side))
    .map(stream => Patch { middle: stream.end().with_length(planet_radius + 0.35), padding: 0.8 })
}

// The storm's flag would rather not hide how tall the curtains are at the place that it marks.
fn marked_tops(worst: Observation, side: Side) -> List<Patch> {
  (:curtain(real), :curtain(yours)) = (worst.real, worst.yours) else return []
  place = real.most_different(yours)
  var shown: List<Curtain> = [real]
  if side == :yours { shown.push(yours) }
  shown.map(it => Patch { middle: skyline.top_at(it, place), padding: 0.1 })
}

fn place_captions(sight: Sight, side: Side, crosses: [Patch]) -> List<Caption> {
  obstacles = sight.observations.map(ring_of) + crosses
  with_probes(sight.in_full)
    .flat_map(((puff, it)) => streams_that(:faded, it.reading_on(side)).map(stream => {
      Caption { puff: puff.name, stream, patch: place_caption(stream.end(), obstacles) }
    }))
}

fn ring_of(it: Observation) -> Patch {
  Patch { middle: it.marked_point(), padding: ring_radius(it) + 0.04 }
}

// This leaves out the storm, which has no tag or caption.
fn with_probes(all: [Observation]) -> List<(Probe, Observation)> {
  all.filter_map(it => it.probe().map(probe => (probe, it)))
}

// A caption goes just over or under its cross, toward the middle if there's room.
fn place_caption(cross: Vector, obstacles: [Patch]) -> Patch {
  inward = 1.0.copysign(-cross.y)
  places = [0.42, 0.75, -0.42, -0.75].map(distance => Patch {
    middle: Vector { x: cross.x.clamp(-5.2, 5.2), y: cross.y + inward * distance },
    half_size: Vector { x: 0.7, y: 0.13 },
  })

  places.min_by(it => (it.is_cut_off(), it.clashes(obstacles))) else panic("there are four places")
}

// A tag beside its probe is turned one of these ways, in degrees, from the diagonal that's toward
// the middle. None is straight up, down or across, where the flag's pointer may be.
const tag_turns = [0.0, 20.0, -20.0, 70.0, -70.0, 90.0, -90.0, 110.0, -110.0, 160.0, -160.0, 180.0]

// A puff's tag is on the puff itself, if there's room.
fn tag_places(probe: Probe) -> List<Patch> {
  inward = Vector { x: 1.0.copysign(-probe.at.x), y: 1.0.copysign(-probe.at.y) }.angle()
  var middles = tag_turns.map(turn => probe.at + Vector.polar(inward + turn.to_radians(), 0.537))
  if probe.name.kind == :puff { middles.insert(0, probe.at) }
  middles.map(middle => Patch { middle, padding: tag_radius })
}

fn place_tags(sight: Sight, side: Side, marks: [Patch]) -> List<Tag> {
  tagged = with_probes(sight.observations)

  // A tag that's still to be placed is taken to be where it would like to be.
  var patches = tagged.map(((probe, _)) => tag_places(probe)[0])
  for i, (probe, it) in tagged {
    _ = patches.remove(i)
    own_marks = if sight.shows_in_full(it) {
      crosses_of(it, side) + arrows_of(it, side)
    } else {
      []
    }

    patches.insert(i, place_tag(probe, own_marks, marks, patches))
  }

  List.filled_by(tagged.size, i => Tag { name: tagged[i].0.name, patch: patches[i] })
}

fn place_tag(probe: Probe, own_marks: [Patch], marks: [Patch], other_tags: [Patch]) -> Patch {
  // Its own arrows and crosses are never on a tag that has anywhere else to go.
  claim every place in tag_places(probe) {
    place.is_cut_off()
      or place.clashes(own_marks) > 0
      or (not result.is_cut_off() and result.clashes(own_marks) == 0)
  }

  best = tag_places(probe).min_by(it => {
    (it.is_cut_off(), it.clashes(own_marks), it.clashes(marks) + it.clashes(other_tags))
  })

  best else panic("there are twelve places")
}
