// Takes every reading on both planets, and finds the one that fits worst.
import ./field { Field }
import ./magnets { Magnets }
import ./probes { Probe }
import ./reading { Misfit, Reading }
import ./sources { Source, Sources }
import ./storm
import ./trace { Trace, Way }
import ./vector { Vector }
import ./world { Side }

// An observation fits if it's off by no more than this many whole degrees.
pub const tolerance = 2

pub data Observation { source: Source, real: Reading, yours: Reading, misfit: Misfit }

pub fn Observation.probe(self) -> Probe? {
  if @source is :probe(probe) { probe } else { none }
}

// The marker rings a probe, or for the storm, the place on the ground that differs most.
pub fn Observation.marked_point(self) -> Vector {
  claim if @real is :curtain(real) and @yours is :curtain(yours) {
    identical(result, storm.ground_at(F64(real.most_different(yours))))
  }

  if @real is :curtain(real) and @yours is :curtain(yours) {
    return storm.ground_at(F64(real.most_different(yours)))
  }

  @probe()?.at else panic("the storm has a curtain on both planets")
}

pub fn Observation.reading_on(self, side: Side) -> read Reading {
  if side == :mystery { @real } else { @yours }
}

// It's rounded up, so that nothing but a perfect fit shows as 0°.
pub fn Observation.degrees(self) -> Int {
  claim (result - 1) * 1000 < @misfit <= result * 1000

  (@misfit + 999) / 1000
}

pub fn Observation.fits(self) -> Bool {
  claim result == (@misfit <= 2000)

  @degrees() <= tolerance
}

// For a puff, this is the stream that fits worse, as it is on the mystery planet and on yours.
pub fn Observation.worse_stream(self) -> (Way, Trace, Trace)? {
  claim (result is not none) == (@real is :streams(_, _) and @yours is :streams(_, _))

  // It never pairs one planet's green stream with the other's pink, or swaps the planets.
  claim if result is some((way, real, yours)) {
    @real is :streams(real_along, real_against)
      and @yours is :streams(along, against)
      and identical(real, if way == :along { real_along } else { real_against })
      and identical(yours, if way == :along { along } else { against })
  }

  claim if result is some((_, real, yours)) and @misfit == reading.misfit(@real, @yours) {
    reading.stream_misfit(real, yours) == @misfit
  }

  (:streams(real_along, real_against), :streams(along, against)) = (@real, @yours) else return none
  if reading.stream_misfit(real_along, along) == @misfit { return (:along, real_along, along) }
  (:against, real_against, against)
}

pub type Comparison { pub readonly observations: List<Observation> }

pub fn compare(hidden: Magnets, guess: Magnets, sources: Sources) -> Comparison {
  // Every probe, and the storm if it's on, is read on both planets by the same calculation.
  claim result.observations.size == sources.oldest_first().size
  claim every i, it in result.observations {
    identical(it.source, sources.oldest_first()[i])
      and identical(it.real, reading.take_reading(Field.of(hidden), it.source))
      and identical(it.yours, reading.take_reading(Field.of(guess), it.source))
      and it.misfit == reading.misfit(it.real, it.yours)
  }

  // A puff never fits while either of its streams ends one way here and another way there.
  claim every it in result.observations {
    if it.real is :streams(real_along, real_against) and it.yours is :streams(along, against) {
      not it.fits() or (real_along.ending == along.ending and real_against.ending == against.ending)
    }
  }

  (real_field, your_field) = (Field.of(hidden), Field.of(guess))
  Comparison { observations: sources.oldest_first().map(it => observe(real_field, your_field, it)) }
}

// A visitor who has found the magnets sees the same curtain on both planets, and a storm that fits.
pub proof fn same_magnets_same_curtain(hidden: Magnets, guess: Magnets) {
  require every magnet in hidden.all { guess.all.has(magnet) }
  require every magnet in guess.all { hidden.all.has(magnet) }
  claim if observe(Field.of(hidden), Field.of(guess), :storm) returns it {
    identical(it.real, it.yours) and it.misfit == 0
  }

  field.same_magnets_same_field(hidden, guess)
}

pub fn observe(real_field: Field, your_field: Field, source: Source) -> Observation {
  real = reading.take_reading(real_field, source)
  yours = reading.take_reading(your_field, source)
  Observation { source, real, yours, misfit: reading.misfit(real, yours) }
}

// The position of the observation that the mismatch marker points to. A tie goes to the oldest.
pub fn Comparison.worst_index(self) -> Int? {
  claim (result is none) == @observations.is_empty()
  claim if result is some(worst) {
    0 <= worst < @observations.size
      and (every other in @observations { other.misfit <= @observations[worst].misfit })
      and (every older in 0..worst { @observations[older].misfit < @observations[worst].misfit })
  }

  if @observations.is_empty() { return none }
  var worst = 0
  for i, observation in @observations {
    if observation.misfit > @observations[worst].misfit { worst = i }
  }

  worst
}

pub fn Comparison.worst(self) -> Observation? {
  claim (result is none) == @observations.is_empty()

  // The canvas and the words ask for this one, and the bars for its position. They agree on a tie.
  claim if @worst_index() is some(index) { identical(result, some(@observations[index])) }

  claim if result is some(worst) {
    every other in @observations { other.misfit <= worst.misfit }
  }

  // The marker never sends a visitor to something that fits while something else doesn't.
  claim if result is some(worst) and worst.fits() {
    every other in @observations { other.fits() }
  }

  @observations[try @worst_index()]
}

pub fn Comparison.fitting_count(self) -> Int { @observations.count(it => it.fits()) }

pub fn Comparison.all_fit(self) -> Bool {
  claim result == (@observations.size > 0 and every it in @observations { it.misfit <= 2000 })

  @worst()?.fits() else false
}
