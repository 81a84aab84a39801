// The magnetic field. This is the only place where it's worked out, for either planet.
import ./grid { Spot, all_spots }
import ./magnets { Magnet, Magnets }
import ./vector { Vector }

// Particles and needles can't follow a weaker field than this. A lone magnet's is this weak about
// seven grid steps away.
pub const weakest = 0.015

pub data Poles { north: Vector, south: Vector }

// The poles are kept in the grid's order, whatever order the magnets came in. A sum of floats
// depends on its order, and two planets with the same magnets have to agree to the last digit.
pub type Field { pub readonly poles: List<Poles> }

pub fn Field.of(magnets: Magnets) -> Field {
  // No magnet is left out of the field, and nothing else is in it.
  claim every magnet in magnets.all {
    any poles in result.poles { are_poles_of(magnet, poles) }
  }

  claim every poles in result.poles {
    any magnet in magnets.all { are_poles_of(magnet, poles) }
  }

  proof has_poles_on(magnets, all_spots)

  Field { poles: all_spots.filter_map(spot => poles_at(magnets, spot)) }
}

spec fn are_poles_of(magnet: Magnet, poles: Poles) -> Bool {
  identical(poles.north, magnet.north_pole()) and identical(poles.south, magnet.south_pole())
}

proof fn has_poles_on(magnets: Magnets, spots: [Spot]) {
  spec found = spots.filter_map(spot => poles_at(magnets, spot))
  claim every magnet in magnets.all {
    not spots.has(magnet.spot) or any poles in found { are_poles_of(magnet, poles) }
  }

  claim every poles in found {
    any magnet in magnets.all { are_poles_of(magnet, poles) }
  }

  if spots.size > 0 { has_poles_on(magnets, spots[..spots.size - 1]) }
}

// Two planets with the same magnets have the very same field, whatever order they're listed in.
pub proof fn same_magnets_same_field(a: Magnets, b: Magnets) {
  require every magnet in a.all { b.all.has(magnet) }
  require every magnet in b.all { a.all.has(magnet) }
  claim identical(Field.of(a), Field.of(b))

  same_poles(a, b, all_spots)
}

proof fn same_poles(a: Magnets, b: Magnets, spots: [Spot]) {
  require every magnet in a.all { b.all.has(magnet) }
  require every magnet in b.all { a.all.has(magnet) }
  claim identical(
    spots.filter_map(spot => poles_at(a, spot)),
    spots.filter_map(spot => poles_at(b, spot)),
  )

  if spots.size > 0 {
    last = spots[spots.size - 1]
    prove identical(a.at(last), b.at(last))
    same_poles(a, b, spots[..spots.size - 1])
  }
}

fn poles_at(magnets: Magnets, spot: Spot) -> Poles? {
  magnet = try magnets.at(spot)
  Poles { north: magnet.north_pole(), south: magnet.south_pole() }
}

// The field leaves each north pole, and enters each south pole.
pub fn Field.at(self, point: Vector) -> Vector {
  var sum = Vector {}
  for poles in @poles {
    sum = sum + spread(point - poles.north) - spread(point - poles.south)
  }

  sum
}

// The planet is flat, so a pole's field is spread round a circle, and weakens as 1 / distance. The
// lower limit only keeps the pole itself from dividing by zero.
fn spread(offset: Vector) -> Vector { offset / max(offset.dot(offset), 1e-12) }

pub fn Field.is_too_weak(self, point: Vector) -> Bool { @at(point).length() < weakest }

// The angle at which a compass needle settles, or none if the field is too weak to turn it.
pub fn Field.needle(self, point: Vector) -> F64? {
  claim (result is none) == @is_too_weak(point)
  claim if result is some(angle) { identical(angle, @at(point).angle()) }

  if @is_too_weak(point) { return none }
  @at(point).angle()
}
