// The address names the planet, so that a reload or a friend gets the same one.
import router
import ./puzzle { Level, PlanetNumber, Puzzle }

// Whatever the address leaves out or gets wrong is chosen afresh.
pub fn named_puzzle() -> Puzzle {
  level = Level.of(router.query("magnets")?.to_int() else 1) else 1
  number = PlanetNumber.of(router.query("planet")?.to_int() else 0) else random_number()
  Puzzle { level, number }
}

pub fn random_number() -> PlanetNumber { 1 + Random.below(puzzle.planet_count) }

pub fn show(puzzle: Puzzle) {
  router.replace("?magnets={puzzle.level}&planet={puzzle.number}")
}
