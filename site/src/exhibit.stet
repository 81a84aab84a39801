// The page's state, and the changes that its controls can make.
import browser
import router
import storage
import widgets/dialog
import widgets/toasts
import ./field { Field }
import ./field_map { FieldMap }
import ./grip { Grip }
import ./memory { Memory }
import ./paint/layout { Layout }
import ./paint/marks { Marks }
import ./probes { Kind, Name }
import ./puzzle { Level, PlanetNumber, Puzzle }
import ./round { Round }
import ./session { Session }
import ./sight { Sight }
import ./timing { Timing }
import ./vector { Vector }
import ./words
import ./world { Side }

// This belongs to the tab, so a friend or a new tab starts afresh. Where the browser refuses to
// store it, a notice at every move would be worse than forgetting.
live memory = storage.slot("rounds", Memory {}, area: :tab, shows_notice: false)

pub var session = Session(@memory.value.recall(puzzle_in_address()))
pub var tool = Kind.puff
pub var timing = Timing(@session.round.is_revealed())

pub live round = @session.round
pub live comparison = @round.compare()
pub live just_one = @session.just_one
live sight = Sight.of(@comparison, @just_one)

// These are separate steps so that a map is worked out again only when its own magnets change.
live hidden_field: Field? = if @round.is_revealed() { Field.of(@round.hidden) } else { none }
live your_field: Field? = if @round.is_revealed() { Field.of(@round.bench.guess) } else { none }
pub live hidden_map = @hidden_field.map(FieldMap.of)
pub live your_map = @your_field.map(FieldMap.of)

pub live mystery_marks = Marks.of(:mystery, @sight, @hidden_map)
pub live your_marks = Marks.of(:yours, @sight, @your_map)
pub live mystery_layout = Layout.of(@mystery_marks)
pub live your_layout = Layout.of(@your_marks)

// Whatever the address leaves out or gets wrong is chosen afresh.
fn puzzle_in_address() -> Puzzle {
  level = Level.of(router.query("magnets")?.to_int() else 1) else 1
  number = PlanetNumber.of(router.query("planet")?.to_int() else 0) else random_number()
  Puzzle { level, number }
}

fn random_number() -> PlanetNumber { 1 + Random.below(puzzle.planet_count) }

task keep_address {
  restart on @round.puzzle

  router.replace("?magnets={@round.puzzle.level}&planet={@round.puzzle.number}")
}

task keep_round {
  restart on @round

  remember_round()
}

fn remember_round() {
  latest = @round
  @memory.change(it => it.keep(latest))
}

// Back or Forward can wake this page just as it was left, though its round has since been played on
// another page of the tab.
task catch_up {
  loop {
    await Window.wait_for(["pageshow"])
    @memory.read_again()
    latest = @memory.value.recall(@round.puzzle)
    if latest != @round {
      change_planet.stop()
      reveal_magnets.stop()
      take_up(latest)
    }

    // As after a reload, it's now the newest of the tab's rounds.
    remember_round()
  }
}

// If another site came in between, Chromium wakes a page with an old copy of the storage too, so it
// can't catch up. But a sleeping page that's sent a message is dropped, and is then loaded afresh.
task drop_sleeping_pages {
  loop {
    channel = BroadcastChannel("rounds")
    channel.post_message(none)

    // While this page has the only copy of some work, it mustn't be dropped.
    await until @memory.has_failed
    channel.close()
    await until not @memory.has_failed
  }
}

pub action change_planet(level: Level) {
  skip if running

  if @session.has_work_to_lose() {
    is_sure = await dialog.confirm(
      "Leave this planet?",
      detail: "You'll lose your observations and your guess.",
      accept: "Leave it",
      decline: "Keep looking",
    )
    if not is_sure { return }
  }

  start(level)
}

pub fn start(level: Level) { take_up(Round(Puzzle { level, number: random_number() })) }

fn take_up(take next: Round) {
  @timing = Timing(next.is_revealed())
  @session = Session(next)
}

pub fn grip_at(side: Side, point: Vector) -> Grip { @session.grip_at(@sight, side, point) }

pub fn press(side: Side, point: Vector) {
  if @session.press(@sight, side, point, @tool) is some(name) { @timing.note_release(name) }
  if @session.held() == :ground and words.cover_notice(@round) is some(notice) {
    explain_cover(notice)
  }
}

// One notice is enough, however many times the cover is poked.
action explain_cover(notice: Text) {
  skip if running

  toasts.show(notice)
  await sleep(5s)
}

pub fn drag(point: Vector) { @session.drag(point) }
pub fn lift() { @session.lift() }
pub fn cancel() { @session.cancel() }
pub fn undo() { @session.undo() }
pub fn redo() { @session.redo() }
pub fn nudge(across: Int, down: Int) { @session.nudge(across, down) }
pub fn next_magnet() { @session.next_magnet() }
pub fn place_in_open(kind: Kind) { @timing.note_release(@session.place_in_open(kind)) }
pub fn turn_magnet(eighths: Int) { @session.turn_magnet(eighths) }
pub fn select_probe(name: Name) { @session.select_probe(name) }
pub fn remove_probe() { @session.remove_probe() }
pub fn switch_storm() { @session.switch_storm() }
pub fn switch_just_one() { @session.switch_just_one() }
pub fn hint() { @session.hint() }
pub fn choose_tool(kind: Kind) { @tool = kind }

pub action reveal_magnets() {
  skip if running

  if words.reveal_warning(@comparison) is some(warning) {
    is_sure = await dialog.confirm(
      "Reveal the magnets already?",
      detail: warning,
      accept: "Reveal them",
      decline: "Keep looking",
    )
    if not is_sure { return }
  }

  @session.reveal_magnets()
  @timing.note_reveal()
}

task keep_time {
  var last_frame = await Window.next_frame()
  loop {
    now = await Window.next_frame()

    // A hidden tab gets no frames, so a long gap counts as a short one.
    seconds = min(now - last_frame, 250.0) / 1000.0
    @timing.advance(seconds, Window.matches_media("(prefers-reduced-motion: reduce)"))
    @timing.glide(@round.bench.guess.all, seconds)
    last_frame = now
  }
}
