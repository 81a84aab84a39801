// The round that's being played.
import router
import ./puzzle { Level, PlanetNumber, Puzzle }
import ./round { Round }
import ./timing { Timing }

pub var round = Round(puzzle_in_address())
pub var timing = Timing()

pub live comparison = @round.compare()

// Whatever the address leaves out or gets wrong is chosen afresh.
fn puzzle_in_address() -> Puzzle {
  level = Level.of(router.query("magnets")?.to_int() else 1) else 1
  number = PlanetNumber.of(router.query("planet")?.to_int() else 0) else random_number()
  Puzzle { level, number }
}

fn random_number() -> PlanetNumber { 1 + Random.below(puzzle.planet_count) }

task keep_time {
  var last_frame = await Window.next_frame()
  loop {
    now = await Window.next_frame()

    // A hidden tab gets no frames, so a long gap counts as a short one.
    seconds = min(now - last_frame, 250.0) / 1000.0
    @timing.advance(seconds, Window.matches_media("(prefers-reduced-motion: reduce)"))
    last_frame = now
  }
}
