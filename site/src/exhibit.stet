// The round that's being played.
import router
import ./puzzle { Level, PlanetNumber, Puzzle }
import ./round { Round }

pub var round = Round(puzzle_in_address())

// Whatever the address leaves out or gets wrong is chosen afresh.
fn puzzle_in_address() -> Puzzle {
  level = Level.of(router.query("magnets")?.to_int() else 1) else 1
  number = PlanetNumber.of(router.query("planet")?.to_int() else 0) else random_number()
  Puzzle { level, number }
}

fn random_number() -> PlanetNumber { 1 + Random.below(puzzle.planet_count) }
