// Where one planet's labels go, so that they can be read. Nothing here depends on the time or on
// what's selected, so a label keeps still until something is moved or left out.
import ../probes { Name, Probe }
import ../vector { Vector }
import ../world { planet_radius }
import ./flag { Flag, Surroundings }
import ./marks { Figure, Marks, Stream, body_of }
import ./patch { Patch }

pub const tag_radius = 0.2

// A tag that's beside its probe is this far from the probe's middle.
const tag_distance = 0.537

const caption_half_size = Vector { x: 0.7, y: 0.13 }

// A caption is one of these distances from its cross, and no further to the side than the limit.
const caption_distances = [0.42, 0.75, -0.42, -0.75]
const caption_limit = 5.2

const ground = Patch { middle: Vector {}, padding: planet_radius }

// The storm's ring is on the ground, so its flag could reach in as far as a magnet.
const magnets_reach = Patch { middle: Vector {}, padding: 2.75 }

pub data Tag { name: Name, patch: Patch }

// The words "too weak", for a stream that fades.
pub data Caption { stream: Stream, patch: Patch }

pub data Layout { captions: List<Caption>, tags: List<Tag>, flag: Flag? }

// Each kind of label makes way for those that are placed before it.
pub fn Layout.of(marks: Marks) -> Layout {
  crosses = marks.crosses.map(it => it.patch())
  arrows = marks.figures.flat_map(it => it.arrows())
  captions = place_captions(marks.figures, crosses)
  too_weak = captions.map(it => it.patch)
  tags = place_tags(marks.figures, crosses + arrows + too_weak)

  marker = marks.marker else return Layout { captions, tags, flag: none }
  bodies = marks.figures.filter_map(it => it.probe.map(body_of))
  auroras = marks.figures.flat_map(figure => figure.streams.filter_map(it => it.aurora()))

  // The storm's flag has no probe of its own to spare, and spares all of theirs.
  spared = match marker.probe {
    some(probe) => tags.filter(it => it.name == probe.name).map(it => it.patch)
    none => [magnets_reach] + bodies + tags.map(it => it.patch)
  }

  // The storm's flag would rather not hide how tall the curtains are, so their tops count as
  // auroras.
  sky = Surroundings {
    crosses,
    spared: too_weak + spared,
    auroras: auroras + marker.tops,
    clutter: [ground] + bodies + arrows + tags.map(it => it.patch),
  }

  Layout { captions, tags, flag: Flag.beside(marker.ring.center, marker.ring.radius, sky) }
}

fn place_captions(figures: [Figure], crosses: [Patch]) -> List<Caption> {
  obstacles = figures.map(it => it.ring.patch()) + crosses
  figures.flat_map(figure => figure.crosses.filter_map(cross => {
    cross.own_stream().map(stream => Caption { stream, patch: place_caption(cross.at, obstacles) })
  }))
}

// A caption goes just over or under its cross, toward the middle if there's room.
fn place_caption(cross: Vector, obstacles: [Patch]) -> Patch {
  inward = 1.0.copysign(-cross.y)
  places = caption_distances.map(distance => Patch {
    middle: Vector {
      x: cross.x.clamp(-caption_limit, caption_limit),
      y: cross.y + inward * distance,
    },
    half_size: caption_half_size,
  })

  places.min_by(it => (it.is_cut_off(), it.clashes(obstacles))) else panic("there are four places")
}

// A tag beside its probe is turned one of these ways, in degrees, from the diagonal that's toward
// the middle. None is straight up, down or across, where the flag's pointer may be.
const tag_turns = [0.0, 20.0, -20.0, 70.0, -70.0, 90.0, -90.0, 110.0, -110.0, 160.0, -160.0, 180.0]

// Those make twelve places. A puff has a thirteenth, on the puff itself, which it takes if it can.
fn tag_places(probe: Probe) -> List<Patch> {
  inward = Vector { x: 1.0.copysign(-probe.at.x), y: 1.0.copysign(-probe.at.y) }.angle()
  var middles =
    tag_turns.map(turn => probe.at + Vector.polar(inward + turn.to_radians(), tag_distance))
  if probe.name.kind == :puff { middles.insert(0, probe.at) }
  middles.map(middle => Patch { middle, padding: tag_radius })
}

fn place_tags(figures: [Figure], marks: [Patch]) -> List<Tag> {
  // The storm has no tag.
  tagged = figures.filter_map(it => {
    it.probe.map(probe => (probe, it.crosses.map(cross => cross.patch()) + it.arrows()))
  })

  // A tag that's still to be placed is taken to be where it would like to be.
  var patches = tagged.map(((probe, _)) => tag_places(probe)[0])
  for i, (probe, own_marks) in tagged {
    _ = patches.remove(i)
    patches.insert(i, place_tag(probe, own_marks, marks, patches))
  }

  List.filled_by(tagged.size, i => Tag { name: tagged[i].0.name, patch: patches[i] })
}

fn place_tag(probe: Probe, own_marks: [Patch], marks: [Patch], other_tags: [Patch]) -> Patch {
  // Its own arrows and crosses are never on a tag that has anywhere else to go.
  claim every place in tag_places(probe) {
    place.is_cut_off()
      or place.clashes(own_marks) > 0
      or (not result.is_cut_off() and result.clashes(own_marks) == 0)
  }

  best = tag_places(probe).min_by(it => {
    (it.is_cut_off(), it.clashes(own_marks), it.clashes(marks) + it.clashes(other_tags))
  })

  best else panic("every probe has places for its tag")
}
