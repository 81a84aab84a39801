// One go at one planet, from the opening puffs to the reveal.
import json { Json }
import ./comparison { Comparison }
import ./field { Field }
import ./grid { Spot }
import ./magnets { Magnet, Magnets }
import ./probes { Kind, orbit }
import ./puzzle { Level, Puzzle }
import ./reading { take_reading }
import ./sources { Sources }
import ./trace { Way }
import ./vector { Vector }

// Everything that a visitor can move, and so everything that Undo takes back.
pub data Bench { guess: Magnets, sources: Sources }

// The sources are stored under an older name.
pub Bench is Json { sources as "probes" }

// How the guess stood at the reveal. A magnet is found if both its spot and its heading are right.
pub data Verdict { found: Int, misturned: Int, all_fitted: Bool }

// All that's needed to take a round up again. The hidden magnets follow from the puzzle.
pub data Progress { puzzle: Puzzle, bench: Bench, hints: List<Spot>, verdict: Verdict? }

pub type Round {
  pub readonly puzzle: Puzzle,
  pub readonly hidden: Magnets,
  pub readonly bench: Bench,
  pub readonly hints: List<Spot> = [],
  pub readonly verdict: Verdict? = none,
}
  claim @hidden == @puzzle.hidden()
  // A visitor has just as many magnets as are hidden: enough to win, and none to spare.
  claim @bench.guess.all.size == @hidden.all.size and @hidden.all.size == @puzzle.level
  // A hint never misleads.
  claim every spot in @hints { not @hidden.is_free(spot) }
  // The hidden magnets never change, and nor does a verdict once it's been given.
  claim every method { @puzzle == old @puzzle and @hidden == old @hidden }
  claim every method { old @verdict is none or @verdict == old @verdict }

pub fn Round.new(puzzle: Puzzle) -> Round {
  claim result.puzzle == puzzle and not result.is_revealed() and result.hints.is_empty()
  claim result.hidden == puzzle.hidden()

  hidden = puzzle.hidden()
  bench = Bench { guess: puzzle.starting_guess(), sources: opening_probes(Field.of(hidden)) }
  Round { puzzle, hidden, bench }
}

pub fn Round.progress(self) -> Progress {
  Progress { puzzle: @puzzle, bench: @bench, hints: @hints, verdict: @verdict }
}

// Progress comes from the browser's storage, so this gives none if it doesn't suit its puzzle.
pub fn Round.resume(progress: Progress) -> Round? {
  Progress { puzzle, bench, hints, verdict } = progress
  hidden = puzzle.hidden()
  if bench.guess.all.size != puzzle.level or hints.any(spot => hidden.is_free(spot)) { return none }
  Round { puzzle, hidden, bench, hints, verdict }
}

// A round opens with two puffs and a compass, each put where it has something to show.
fn opening_probes(field: Field) -> Sources {
  var opening = Sources()
  for kind in [Kind.puff, Kind.puff, Kind.compass] {
    free = orbit.filter(point => opening.probes.all(probe => probe.at.distance_to(point) > 1.5))
    most = free.map(point => interest(field, kind, point)).max()
    best = free.filter(point => interest(field, kind, point) == most)
    _ = opening.place(kind, opening.most_open(best) else panic("three probes can't fill the orbit"))
  }

  opening
}

fn interest(field: Field, kind: Kind, point: Vector) -> Int {
  match kind {
    :puff => aurora_count(field, point)
    :compass => if field.is_too_weak(point) { 0 } else { 1 }
  }
}

fn aurora_count(field: Field, point: Vector) -> Int {
  Way.all.count(way => trace.follow(field, point, way, :ground).ending == :landed)
}

pub fn Round.set_bench(edit self, take bench: Bench) {
  proved require bench.guess.all.size == @hidden.all.size
  claim identical(self, Round { ..old self, bench: old bench })

  @bench = bench
}

pub fn Round.compare(self) -> Comparison {
  // Every probe that's out, and the storm if it's on, is read in order of age, on the hidden
  // magnets and on the present guess.
  claim result.observations.size == @bench.sources.oldest_first().size
  claim every i, it in result.observations {
    identical(it.source, @bench.sources.oldest_first()[i])
      and identical(it.reading_on(:mystery), take_reading(Field.of(@hidden), it.source))
      and identical(it.reading_on(:yours), take_reading(Field.of(@bench.guess), it.source))
      and it.misfit == reading.misfit(it.real, it.yours)
  }

  comparison.compare(@hidden, @bench.guess, @bench.sources)
}

pub fn Round.is_revealed(self) -> Bool { @verdict is not none }
pub fn Round.is_solved(self) -> Bool { @verdict?.found == @hidden.all.size }
pub fn Round.can_hint(self) -> Bool { not @is_revealed() and @hints.size < @hidden.all.size }

// A win leads on to one more magnet.
pub fn Round.next_level(self) -> Level {
  if @is_solved() { Level.of(@puzzle.level + 1) else @puzzle.level } else { @puzzle.level }
}

pub fn Round.missed(self) -> List<Magnet> {
  @hidden.all.filter(magnet => not @bench.guess.all.has(magnet))
}

// Marks the spot of one more hidden magnet, and prefers one where the guess has nothing yet.
pub fn Round.hint(edit self) {
  if not @can_hint() { return }
  unmarked = @hidden.all.filter(magnet => not @hints.has(magnet.spot))
  missed = unmarked.first_where(magnet => @bench.guess.is_free(magnet.spot))
  magnet = missed else (unmarked.first() else return)
  @hints.push(magnet.spot)
}

pub fn Round.reveal_magnets(edit self) {
  // A round is won just when every hidden magnet has its twin in the guess.
  claim if not old @is_revealed() {
    @is_solved() == every magnet in @hidden.all { @bench.guess.all.has(magnet) }
  }

  // No guess wins with a wrong magnet in it.
  claim if not old @is_revealed() and @is_solved() {
    every magnet in @bench.guess.all { @hidden.all.has(magnet) }
  }

  claim @is_revealed() and identical(@bench, old @bench)

  // Copying the magnets after they've been shown can't change the verdict.
  claim if old @is_revealed() { identical(self, old self) }

  if @is_revealed() { return }
  found = @hidden.all.count(magnet => @bench.guess.all.has(magnet))
  on_spot = @hidden.all.count(magnet => not @bench.guess.is_free(magnet.spot))
  if found == @hidden.all.size {
    proof pigeonhole(@hidden.all, magnet => magnet, @bench.guess.all)
  }

  @verdict = Verdict { found, misturned: on_spot - found, all_fitted: @compare().all_fit() }
}
