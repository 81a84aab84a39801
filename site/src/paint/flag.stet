// The mismatch marker's flag, and which side of its ring it goes on.
import ../vector { Vector }
import ./patch { Patch }

pub const label_half_size = Vector { x: 0.85, y: 0.25 }

const short_pointer = 0.24
const long_pointer = 0.8

// The pointer runs one `way` from its `tip`, by the ring, to the label, whose middle is `middle`.
pub data Flag { tip: Vector, way: Vector, pointer_length: F64, middle: Vector }

fn Flag.label(self) -> Patch { Patch { middle: @middle, half_size: label_half_size } }

fn Flag.words(self) -> Patch {
  Patch { middle: @middle, half_size: Vector { x: 0.76, y: 0.17 } }
}

// This leaves out the very tip, which is too thin to hide anything.
fn Flag.pointer(self) -> Patch {
  half = @way * ((@pointer_length - short_pointer) / 2.0)
  Patch {
    middle: @tip + @way * short_pointer + half,
    half_size: Vector { x: half.x.abs(), y: half.y.abs() },
    padding: 0.16,
  }
}

fn Flag.clashes(self, others: [Patch]) -> Int {
  @label().clashes(others) + @pointer().clashes(others)
}

// What's in the sky. A cross is drawn over the flag, and the flag over all the rest.
pub data Surroundings {
  crosses: List<Patch>,
  // The flag mustn't cover these: every "too weak", and the tag of its own probe. For the storm's
  // flag, they take in every probe and tag, and the magnets.
  spared: List<Patch>,
  auroras: List<Patch>,
  // The flag may cover these, but would rather not.
  clutter: List<Patch>,
}

fn Flag.spoilers(self, sky: Surroundings) -> Int {
  claim result >= 0
  claim (result == 0)
    == ((every cross in sky.crosses { not @words().overlaps(cross) })
      and (every it in sky.spared { not @label().overlaps(it) and not @pointer().overlaps(it) }))

  @words().clashes(sky.crosses) + @clashes(sky.spared)
}

spec fn is_clear(flag: Flag, sky: Surroundings) -> Bool {
  not flag.label().is_cut_off() and flag.spoilers(sky) == 0
}

pub fn Flag.beside(center: Vector, radius: F64, sky: Surroundings) -> Flag {
  claim any place in places(center, radius) { identical(result, place) }

  // It's clear if any place is, and its label is on an aurora only if every clear one's is.
  claim every place in places(center, radius) {
    not is_clear(place, sky)
      or (is_clear(result, sky)
        and result.label().clashes(sky.auroras) <= place.label().clashes(sky.auroras))
  }

  // However crowded the sky is, it isn't pushed out of the picture.
  claim every place in places(center, radius) {
    place.label().is_cut_off() or not result.label().is_cut_off()
  }

  best = places(center, radius).min_by(
    it => (
      it.label().is_cut_off(),
      it.spoilers(sky),
      it.label().clashes(sky.auroras),
      it.clashes(sky.crosses) + it.pointer().clashes(sky.auroras),
      it.pointer_length == long_pointer,
      it.clashes(sky.clutter),
    )
  )
  best else panic("there are sixteen places")
}

// The first is on the side away from the planet. Over or under the ring, the label can also slide
// either way, and a long pointer lets it reach past what's close by.
fn places(center: Vector, radius: F64) -> List<Flag> {
  down = Vector { y: if center.y > 0.0 { 1.0 } else { -1.0 } }
  across = Vector { x: if center.x > 0.0 { 1.0 } else { -1.0 } }
  ways = [
    (down, 0.0), (-down, 0.0), (across, 0.0), (-across, 0.0),
    (down, 0.55), (down, -0.55), (-down, 0.55), (-down, -0.55),
  ]
  [short_pointer, long_pointer].flat_map(length => {
    ways.map(((way, slide)) => reach_out(center + way * (radius + 0.08), way, length, slide))
  })
}

fn reach_out(tip: Vector, way: Vector, pointer_length: F64, slide: F64) -> Flag {
  // The label overlaps the pointer a little, so that no seam shows.
  edge = tip + way * (pointer_length - 0.03)
  middle = if way.x == 0.0 {
    Vector { x: (edge.x + slide).clamp(-5.1, 5.1), y: edge.y + way.y * label_half_size.y }
  } else {
    edge + way * label_half_size.x
  }

  Flag { tip, way, pointer_length, middle }
}
