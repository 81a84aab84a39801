// What a probe or the storm shows on one planet, and how far apart two planets' readings are.
import math { pi }
import ./field { Field }
import ./sources { Source }
import ./storm { Curtain }
import ./trace { Trace }
import ./vector { turn_between }
import ./world

// A puff's particles stream both ways along the field line that it's on.
pub type Reading = needle(angle: F64?) | streams(along: Trace, against: Trace) | curtain(Curtain)

pub fn take_reading(field: Field, source: Source) -> Reading {
  // A compass shows the field where it lies.
  claim (result is :needle(_)) == (source is :probe(probe) and probe.name.kind == :compass)
  claim if result is :needle(angle) and source is :probe(probe) {
    identical(angle, field.needle(probe.at))
  }

  // A puff's two streams start at the puff, and follow this field toward the ground, one each way.
  claim if result is :streams(along, against) {
    source is :probe(probe)
      and identical(along.points[0], probe.at)
      and identical(against.points[0], probe.at)
      and identical(along, trace.follow(field, probe.at, :along, :ground))
      and identical(against, trace.follow(field, probe.at, :against, :ground))
  }

  // The storm shows this field's curtain.
  claim (result is :curtain(_)) == (source is :storm)
  claim if result is :curtain(curtain) { identical(curtain, Curtain.of(field)) }

  :probe(probe) = source else return :curtain(Curtain.of(field))
  match probe.name.kind {
    :compass => :needle(field.needle(probe.at))
    :puff => :streams(
      trace.follow(field, probe.at, :along, :ground),
      trace.follow(field, probe.at, :against, :ground),
    )
  }
}

// An angle in thousandths of a degree. It's a whole number so that any two can be put in order.
pub type Misfit = Int where 0 <= it <= 180_000

const half_turn: Misfit = 180_000

// This is the misfit of two readings that aren't even alike, such as a needle that turns and one
// that doesn't.
const unalike = half_turn

// Streams that end in different ways are at least this far off, which is too far to fit.
const least_for_other_ending: Misfit = 3000

pub fn misfit(real: Reading, yours: Reading) -> Misfit {
  // A compass that feels a field on only one planet is as far off as anything can be.
  claim if real is :needle(a) and yours is :needle(b) and (a is none) != (b is none) {
    result == 180_000
  }

  match (real, yours) {
    (:needle(none), :needle(none)) => 0
    (:needle(some(a)), :needle(some(b))) => from_radians(turn_between(a, b).abs())
    (:streams(real_along, real_against), :streams(along, against)) =>
      max(stream_misfit(real_along, along), stream_misfit(real_against, against))
    (:curtain(a), :curtain(b)) => curtain_misfit(a, b)
    else => unalike
  }
}

fn curtain_misfit(real: Curtain, yours: Curtain) -> Misfit {
  // It's the differences' share of all the glow, times 180°, to the nearest thousandth of a degree.
  spec all_glow = real.total() + yours.total()
  claim (result * all_glow - real.differences(yours).sum() * 180_000).abs() * 2 <= all_glow

  // Two curtains that are alike fit perfectly, even if neither has any glow.
  claim if real == yours { result == 0 }

  (apart, total) = (real.differences(yours).sum(), real.total() + yours.total())
  if apart == 0 { 0 } else { (apart * half_turn + total / 2) / total }
}

// For two auroras, this is the angle between them, seen from the planet's center. Streams that end
// in the sky can differ in height too, which counts as much as that distance along the ground.
pub fn stream_misfit(real: Trace, yours: Trace) -> Misfit {
  claim real.ending == yours.ending or result >= 3000

  round = turn_between(real.end().angle(), yours.end().angle())
  up = (yours.end().length() - real.end().length()) / world.planet_radius
  apart = from_radians(round.hypot(up))
  if real.ending == yours.ending { apart } else { max(apart, least_for_other_ending) }
}

fn from_radians(angle: F64) -> Misfit {
  (angle / pi * F64(half_turn)).round().to_int_clamped(0, half_turn)
}
