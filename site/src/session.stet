// A round, together with what the visitor has selected or is holding, and what they can undo.
//
// The bench changes in three ways:
// - `step` is for a key or a button, and is one step for Undo.
// - `play` is for part of a press, all of which becomes one step when it's let go.
// - `restore` is for Undo, Redo and a canceled drag, which bring back a whole bench.
import extra/undo
import ./change { Change }
import ./grip { Grip }
import ./probes { Kind, Name, orbit }
import ./round { Bench, Round }
import ./sight { Sight }
import ./vector { Vector }
import ./warmth { Trend }
import ./world { Side }

// A press that wanders less than this is a tap.
const tap_slack = 0.18
const nudge_distance = 0.3

// A press that hasn't been let go yet. However far it's dragged, it's one step for Undo.
data Hold { grip: Grip, start: Vector, before: Bench, turns_on_tap: Bool, is_drag: Bool = false }

// One magnet is always selected. The arrow keys move it, unless a probe is selected too.
pub type Session {
  pub readonly round: Round,
  pub readonly selected_magnet: Int = 0,
  pub readonly selected_probe: Name? = none,
  // While "Just one" is on, this is the probe that's looked at. sight.stet says what else shows.
  pub readonly just_one: Name? = none,
  // What the latest move or turn did to the storm's bar.
  pub readonly trend: Trend? = none,
  hold: Hold? = none,
  history: undo.History<Bench> = undo.History<Bench>.new(),
}
  // Whatever a visitor does, the hidden magnets stay put, and only the first reveal gives a
  // verdict.
  claim every method { @round.hidden == old @round.hidden }
  claim every method except [reveal_magnets] { @round.verdict == old @round.verdict }
  claim every method {
    old @round.verdict is none or @round.verdict == old @round.verdict
  }
  claim @trend is none or @round.bench.sources.has_storm()
  // "Just one" never stays on for a probe that's gone.
  claim if @just_one is some(name) { @round.bench.sources.get(name) is not none }
  claim if @selected_probe is some(name) { @round.bench.sources.get(name) is not none }
  // The eraser and the arrow keys never act on a probe that can't be seen.
  claim @just_one is none or @selected_probe is none or @selected_probe == @just_one
  // Another probe takes its place only by being selected.
  claim every method {
    @just_one is none or @just_one == old @just_one or @just_one == @selected_probe
  }
  // Only its switch turns it on, or turns it off while the one that's showing is still there.
  claim every method except [switch_just_one] {
    match old @just_one {
      some(name) => @just_one is not none or @round.bench.sources.get(name) is none
      none => @just_one is none
    }
  }

pub fn Session.new(take round: Round) -> Session { Session { round } }

// `sight` is what the planets are showing of this session. It takes every reading to work out, so
// the page keeps it from one press or hover to the next.
pub fn Session.grip_at(self, sight: Sight, side: Side, point: Vector) -> Grip {
  grip.grip_at(@round.bench, @selected_magnet, sight, side, point)
}

pub fn Session.held(self) -> Grip? { @hold?.grip }

// Takes hold of whatever is at a point. Pressing the sky puts down a probe and holds it, and
// pressing bare ground in your planet brings the selected magnet there. Returns the new probe.
pub fn Session.press(edit self, sight: Sight, side: Side, point: Vector, tool: Kind) -> Name? {
  @let_go()
  before = copy @round.bench
  under = @grip_at(sight, side, point)
  turns_on_tap = match under {
    :magnet(index, _) => index == @selected_magnet
    else => under is :knob(_)
  }

  if under == :sky { @play(:place_probe(tool, point)) }
  held: Grip = match under {
    :sky => :probe(@newest_probe(), Vector {})
    :ground if side == :yours => :magnet(@selected_magnet, Vector {})
    else => under
  }

  if under == :ground { @play(:drag(held, point)) }
  @select(held)
  @hold = Hold { grip: held, start: point, before, turns_on_tap }
  if under == :sky { @selected_probe } else { none }
}

// Makes a change as a step of its own, after ending any drag.
fn Session.step(edit self, change: Change) {
  @let_go()
  before = copy @round.bench
  @play(change)
  @record(before)
}

// Makes a change, and says whether it's warmer or colder. A drag is compared with where it began.
fn Session.play(edit self, change: Change) {
  claim if @round.bench.guess == old @round.bench.guess and change != :switch_storm {
    @trend == old @trend
  }

  var bench = @round.bench
  change.apply(edit bench)
  if change == :switch_storm {
    @trend = none
  } else if bench.sources.has_storm() and bench.guess != @round.bench.guess {
    from = @hold?.before.guess else @round.bench.guess
    @trend = warmth.trend(@round.hidden, from, bench.guess)
  }

  @set_bench(bench)
}

// Brings back an earlier bench. No claim can see into the history, so this checks it as it runs.
fn Session.restore(edit self, take bench: Bench) {
  require bench.guess.all.size == @round.hidden.all.size

  @trend = none
  @set_bench(bench)
}

// A probe that's gone is no longer selected or looked at.
fn Session.set_bench(edit self, take bench: Bench) {
  proved require bench.guess.all.size == @round.hidden.all.size
  proved require @trend is none or bench.sources.has_storm()

  @round.set_bench(bench)
  if @just_one is some(name) and @round.bench.sources.get(name) is none { @just_one = none }
  if @selected_probe is some(name) and @round.bench.sources.get(name) is none {
    @selected_probe = none
  }
}

// Whatever has changed nothing is no step for Undo.
fn Session.record(edit self, take before: Bench) {
  if before != @round.bench { @history.record(before) }
}

fn Session.newest_probe(self) -> Name {
  proved require @round.bench.sources.probes.size > 0

  @round.bench.sources.probes[@round.bench.sources.probes.size - 1].name
}

fn Session.select(edit self, grip: Grip) {
  proved require if grip is :probe(name, _) { @round.bench.sources.get(name) is not none }

  if grip is :probe(name, _) { @select_and_show(name) } else { @selected_probe = none }
  if grip is :magnet(index, _) { @selected_magnet = index }
}

fn Session.select_and_show(edit self, name: Name) {
  proved require @round.bench.sources.get(name) is not none

  @selected_probe = name
  if @just_one is not none { @just_one = name }
}

pub fn Session.drag(edit self, point: Vector) {
  edit hold = @hold else return
  if hold.start.distance_to(point) > tap_slack { hold.is_drag = true }
  if hold.is_drag { @play(:drag(hold.grip, point)) }
}

pub fn Session.lift(edit self) {
  if @hold is some(hold) and hold.turns_on_tap and not hold.is_drag {
    @play(:turn_magnet(@selected_magnet, 1))
  }

  @let_go()
}

// Puts back whatever the press has changed.
pub fn Session.cancel(edit self) {
  claim @trend == if old @held() is none { old @trend } else { none }

  hold = @hold.take() else return
  @restore(hold.before)
}

// Leaves the held piece where it is. Any other move that's made during a drag does this first.
fn Session.let_go(edit self) {
  hold = @hold.take() else return
  @record(hold.before)
}

pub fn Session.can_undo(self) -> Bool { @history.can_undo() }

pub fn Session.undo(edit self) {
  claim @trend is none

  @let_go()
  var bench = @round.bench
  @history.undo(edit bench)
  @restore(bench)
}

pub fn Session.redo(edit self) {
  claim @trend is none

  @let_go()
  var bench = @round.bench
  @history.redo(edit bench)
  @restore(bench)
}

pub fn Session.turn_magnet(edit self, eighths: Int) {
  @step(:turn_magnet(@selected_magnet, eighths))
}

// Moves the selected probe a little way, or else the selected magnet to the next free spot.
pub fn Session.nudge(edit self, across: Int, down: Int) {
  if @selected_probe is some(name) and @round.bench.sources.get(name) is some(probe) {
    to = probe.at + Vector { x: F64(across), y: F64(down) } * nudge_distance
    @step(:move_probe(name, to))
  } else {
    @step(:hop_magnet(@selected_magnet, across, down))
  }
}

// If a probe is selected, this only goes back to the magnet.
pub fn Session.next_magnet(edit self) {
  @let_go()
  if @selected_probe.take() is none {
    @selected_magnet = (@selected_magnet + 1) % @round.bench.guess.all.size
  }
}

pub fn Session.place_in_open(edit self, kind: Kind) -> Name {
  point = @round.bench.sources.most_open(orbit) else panic("the orbit isn't empty")
  @step(:place_probe(kind, point))
  name = @newest_probe()
  @select_and_show(name)
  name
}

pub fn Session.select_probe(edit self, name: Name) {
  @let_go()
  if @round.bench.sources.get(name) is not none { @select_and_show(name) }
}

pub fn Session.remove_probe(edit self) {
  if @selected_probe is some(name) { @step(:remove_probe(name)) } else { @let_go() }
}

pub fn Session.switch_storm(edit self) {
  claim @trend is none

  @step(:switch_storm)
}

pub fn Session.can_switch_just_one(self) -> Bool {
  @just_one is not none or @selected_probe is not none
}

pub fn Session.switch_just_one(edit self) {
  claim @just_one == if old @just_one is none { @selected_probe } else { none }
  claim (@just_one != old @just_one) == old @can_switch_just_one()

  // It's only a way of looking, so the round, the history, the word and any drag stay as they were.
  claim identical(self, Session { ..old self, just_one: @just_one })

  @just_one = if @just_one is none { @selected_probe } else { none }
}

pub fn Session.reveal_magnets(edit self) {
  @let_go()
  @round.reveal_magnets()
}

pub fn Session.hint(edit self) { @round.hint() }

// A round that's been taken up again has work in it, though there's nothing to undo.
pub fn Session.has_work_to_lose(self) -> Bool {
  not @round.is_revealed() and (@can_undo() or @round.bench != Round(@round.puzzle).bench)
}
