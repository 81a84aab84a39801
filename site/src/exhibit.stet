// The page's state, and the changes that its controls can make.
import widgets/dialog
import widgets/toasts
import ./address
import ./grip { Grip }
import ./probes { Kind, Name }
import ./puzzle { Level, Puzzle }
import ./round { Round }
import ./session { Session }
import ./sight { Sight }
import ./tab_storage
import ./timing { Timing }
import ./vector { Vector }
import ./words
import ./world { Side }

pub var session = Session(tab_storage.recall(address.named_puzzle()))
pub var tool = Kind.puff
pub var timing = Timing(@session.round.is_revealed())

pub live round = @session.round
pub live comparison = @round.compare()
pub live just_one = @session.just_one
pub live sight = Sight.of(@comparison, @just_one)

pub action change_planet(level: Level) {
  skip if running

  if @session.has_work_to_lose() {
    is_sure = await dialog.confirm(
      "Leave this planet?",
      detail: "You'll lose your observations and your guess.",
      accept: "Leave it",
      decline: "Keep looking",
    )
    if not is_sure { return }
  }

  start(level)
}

pub fn start(level: Level) {
  take_up(Round(Puzzle { level, number: address.random_number() }))
}

// Any question that's being asked is about the old copy, so it's dropped too.
pub fn replace_old_copy(take latest: Round) {
  change_planet.stop()
  reveal_magnets.stop()
  take_up(latest)
}

fn take_up(take next: Round) {
  @timing = Timing(next.is_revealed())
  @session = Session(next)
}

pub fn grip_at(side: Side, point: Vector) -> Grip { @session.grip_at(@sight, side, point) }

pub fn press(side: Side, point: Vector) {
  if @session.press(@sight, side, point, @tool) is some(name) { @timing.note_release(name) }
  if @session.held() == :ground and words.cover_notice(@round) is some(notice) {
    explain_cover(notice)
  }
}

// One notice is enough, however many times the cover is poked.
action explain_cover(notice: Text) {
  skip if running

  toasts.show(notice)
  await sleep(5s)
}

pub fn drag(point: Vector) { @session.drag(point) }
pub fn lift() { @session.lift() }
pub fn cancel() { @session.cancel() }
pub fn undo() { @session.undo() }
pub fn redo() { @session.redo() }
pub fn nudge(across: Int, down: Int) { @session.nudge(across, down) }
pub fn next_magnet() { @session.next_magnet() }
pub fn place_in_open(kind: Kind) { @timing.note_release(@session.place_in_open(kind)) }
pub fn turn_magnet(eighths: Int) { @session.turn_magnet(eighths) }
pub fn select_probe(name: Name) { @session.select_probe(name) }
pub fn remove_probe() { @session.remove_probe() }
pub fn switch_storm() { @session.switch_storm() }
pub fn switch_just_one() { @session.switch_just_one() }
pub fn hint() { @session.hint() }
pub fn choose_tool(kind: Kind) { @tool = kind }

pub action reveal_magnets() {
  skip if running

  if words.reveal_warning(@comparison) is some(warning) {
    is_sure = await dialog.confirm(
      "Reveal the magnets already?",
      detail: warning,
      accept: "Reveal them",
      decline: "Keep looking",
    )
    if not is_sure { return }
  }

  @session.reveal_magnets()
  @timing.note_reveal()
}

pub fn pass_time(seconds: F64, is_still: Bool) {
  @timing.advance(seconds, is_still)
  @timing.glide(@round.bench.guess.all, seconds)
}
