// Whether a move has brought the guess nearer to the mystery planet, going by the storm's bar.
import ./comparison
import ./field { Field }
import ./magnets { Magnets }
import ./sources { Sources }

pub table Trend | word: Str {
  warmer        | "Warmer"
  colder        | "Colder"
}

// The number that the storm's bar shows for a guess.
pub fn storm_degrees(hidden: Magnets, guess: Magnets) -> Int {
  comparison.observe(Field.of(hidden), Field.of(guess), :storm).degrees()
}

pub fn trend(hidden: Magnets, from: Magnets, to: Magnets) -> Trend? {
  claim (result == :warmer) == (storm_degrees(hidden, to) < storm_degrees(hidden, from))
  claim (result == :colder) == (storm_degrees(hidden, to) > storm_degrees(hidden, from))

  (before, after) = (storm_degrees(hidden, from), storm_degrees(hidden, to))
  if after == before { return none }
  if after < before { :warmer } else { :colder }
}

// It's the very number that the visitor sees, whichever probes are out.
pub proof fn is_the_bar(hidden: Magnets, guess: Magnets, sources: Sources) {
  claim if comparison.compare(hidden, guess, sources) returns shown {
    if storm_degrees(hidden, guess) returns degrees {
      every it in shown.observations { it.source is not :storm or it.degrees() == degrees }
    }
  }
}
