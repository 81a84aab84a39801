// A solar storm lights up the whole ground at once. This is what it shows on one planet.
import ./field { Field }
import ./vector { Vector }
import ./world { planet_radius }

// The places on the ground are 5° apart, and are numbered clockwise from 12 o'clock.
pub const place_count = 72
pub type Place = Int where 0 <= it < place_count
const places: List<Place> = List.filled_by(place_count, place => place)

// The angle of a place, or of a point between two.
pub fn angle_of(place: F64) -> F64 { (place * 5.0 - 90.0).to_radians() }

pub fn ground_at(place: F64) -> Vector { Vector.polar(angle_of(place), planet_radius) }

// The part of the field that points straight out of the ground, in billionths. It's a whole number
// so that sums are exact, and any two can be put in order.
pub type Glow = Int
pub const glow_unit = 1e-9

// A place has no glow if the field there is too weak to follow.
pub data Curtain { glows: List<Glow?> } where glows.size == place_count

pub fn Curtain.of(field: Field) -> Curtain {
  claim every place, glow in result.glows { glow == glow_in(field, place) }

  Curtain { glows: List.filled_by(place_count, place => glow_in(field, place)) }
}

fn glow_in(field: Field, place: Int) -> Glow? {
  claim (result is none) == field.is_too_weak(ground_at(F64(place)))

  ground = ground_at(F64(place))
  if field.is_too_weak(ground) { return none }
  outward = field.at(ground).dot(ground) / planet_radius
  (outward / glow_unit).round().to_int() else panic("no pole is near enough to the ground for that")
}

pub fn Curtain.glow(self, place: Place) -> Glow { @glows[place] else 0 }

// The pinkest place if `sign` is 1, and the greenest if it's -1.
pub fn Curtain.strongest(self, sign: Int) -> Place? {
  claim (result is none) == every place in 0..72 { @glow(place) * sign <= 0 }
  claim if result is some(best) {
    every place in 0..72 { @glow(place) * sign <= @glow(best) * sign }
  }

  best = try places.max_by(place => @glow(place) * sign)
  if @glow(best) * sign > 0 { best } else { none }
}

// The sum of the sizes of all its glows.
pub fn Curtain.total(self) -> Int { @glows.sum(glow => (glow else 0).abs()) }

// The size of the difference at each place.
pub fn Curtain.differences(self, other: Curtain) -> List<Int> {
  claim result.size == 72
  claim every place in 0..72 { result[place] == (@glow(place) - other.glow(place)).abs() }

  List.filled_by(place_count, place => (@glow(place) - other.glow(place)).abs())
}

pub fn Curtain.most_different(self, other: Curtain) -> Place {
  claim every place in 0..72 {
    (@glow(place) - other.glow(place)).abs() <= (@glow(result) - other.glow(result)).abs()
  }

  differences = @differences(other)
  places.max_by(place => differences[place]) else panic("there are 72 places")
}

// The middle of each unbroken run of places that are too weak. A run can pass 12 o'clock.
pub fn Curtain.crosses(self) -> List<Vector> {
  // A run that goes all the way round has no ends, so any place is its middle.
  lit = @glows.find_where(glow => glow is not none) else return [ground_at(0.0)]

  var middles = List<Vector>(), run = 0
  for place in lit + 1..=lit + place_count {
    if @glows[place % place_count] is none {
      run += 1
    } else if run > 0 {
      middles.push(ground_at(F64(place) - F64(run + 1) / 2.0))
      run = 0
    }
  }

  middles
}
