// The page's state, and the changes that its controls can make.
import router
import widgets/toasts
import ./probes { Kind, Name }
import ./puzzle { Level, PlanetNumber, Puzzle }
import ./session { Session }
import ./timing { Timing }
import ./vector { Vector }
import ./world { Side }

pub var session = Session(puzzle_in_address())
pub var tool = Kind.puff
pub var timing = Timing()

pub live round = @session.round
pub live comparison = @round.compare()

// Whatever the address leaves out or gets wrong is chosen afresh.
fn puzzle_in_address() -> Puzzle {
  level = Level.of(router.query("magnets")?.to_int() else 1) else 1
  number = PlanetNumber.of(router.query("planet")?.to_int() else 0) else random_number()
  Puzzle { level, number }
}

fn random_number() -> PlanetNumber { 1 + Random.below(puzzle.planet_count) }

pub fn press(side: Side, point: Vector) {
  if @session.press(side, point, @tool) is some(name) { @timing.note_release(name) }
  if @session.held() == :ground { explain_cover() }
}

// One notice is enough, however many times the cover is poked.
action explain_cover() {
  skip if running

  toasts.show("The magnets in there are hidden. Tap the sky around the planet to look for them.")
  await sleep(5s)
}

pub fn drag(point: Vector) { @session.drag(point) }
pub fn lift() { @session.lift() }
pub fn cancel() { @session.cancel() }
pub fn undo() { @session.undo() }
pub fn turn_magnet(eighths: Int) { @session.turn_magnet(eighths) }
pub fn select_probe(name: Name) { @session.select_probe(name) }
pub fn remove_probe() { @session.remove_probe() }
pub fn choose_tool(kind: Kind) { @tool = kind }

task keep_time {
  var last_frame = await Window.next_frame()
  loop {
    now = await Window.next_frame()

    // A hidden tab gets no frames, so a long gap counts as a short one.
    seconds = min(now - last_frame, 250.0) / 1000.0
    @timing.advance(seconds, Window.matches_media("(prefers-reduced-motion: reduce)"))
    @timing.glide(@round.bench.guess.all, seconds)
    last_frame = now
  }
}
