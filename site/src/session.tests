import ./helpers { at, magnet }
import ./magnets { Magnet }
import ./puzzle { Puzzle }

// The guess starts as (0, 0) and (-1, 0), both facing up, and the first is selected.
fn two_magnet_session() -> Session { Session(Round(Puzzle { level: 2, number: 1 })) }

fn guess(session: Session) -> List<Magnet> { session.round.bench.guess.all }

fn sight_of(session: Session) -> Sight { Sight.of(session.round.compare(), session.just_one) }

fn grip_at(session: Session, side: Side, point: Vector) -> Grip {
  session.grip_at(sight_of(session), side, point)
}

fn press(edit session: Session, side: Side, point: Vector, tool: Kind) -> Name? {
  sight = sight_of(session)
  session.press(sight, side, point, tool)
}

fn swipe(edit session: Session, side: Side, points: [Vector]) {
  _ = press(edit session, side, points[0], :puff)
  for point in points[1..] { session.drag(point) }
  session.lift()
}

test "a tap selects a magnet, and another turns it, even if the hand shakes" {
  var session = two_magnet_session()
  swipe(edit session, :yours, [at(-1.0, 0.0)])
  expect session.selected_magnet == 1 and not session.can_undo()
  swipe(edit session, :yours, [at(-1.0, 0.0), at(-1.1, 0.1)])
  expect guess(session) == [magnet(0, 0, :up), magnet(-1, 0, :up_right)]
}

test "a magnet that's dragged away and back isn't turned, and leaves nothing to undo" {
  var session = two_magnet_session()
  swipe(edit session, :yours, [at(0.0, 0.0), at(2.0, 0.0), at(0.0, 0.0)])
  expect guess(session) == guess(two_magnet_session()) and not session.can_undo()
}

test "a magnet that's held by its end goes where its middle is" {
  var session = two_magnet_session()
  swipe(edit session, :yours, [at(0.0, 0.4), at(1.0, 1.7)])
  expect guess(session)[0] == magnet(1, 1, :up)
}

test "the knob turns a magnet toward the pointer" {
  var session = two_magnet_session()
  swipe(edit session, :yours, [at(0.0, -0.8), at(3.0, 0.0), at(-4.0, 4.2)])
  expect guess(session)[0] == magnet(0, 0, :down_left)
}

test "pressing bare ground brings the selected magnet, but only in your planet" {
  var session = two_magnet_session()
  swipe(edit session, :mystery, [at(0.0, 0.0), at(2.0, 1.0)])
  expect guess(session) == guess(two_magnet_session())
  swipe(edit session, :yours, [at(2.0, 1.0)])
  expect guess(session)[0] == magnet(2, 1, :up)
}

test "pressing the far edge of a compass's tag takes the compass, and releases nothing" {
  var session = two_magnet_session()
  name = press(edit session, :mystery, at(5.0, -5.0), :compass)
  session.lift()
  expect press(edit session, :mystery, at(4.5, -4.5), :puff) is none
    and session.selected_probe == name
}

test "a puff that's released and dragged is one step to undo" {
  var session = two_magnet_session()
  swipe(edit session, :mystery, [at(5.0, 0.0), at(5.0, 1.0), at(5.0, 2.0)])
  expect session.round.bench.sources.probes.last()?.at == at(5.0, 2.0)
  session.undo()
  expect session.round.bench == two_magnet_session().round.bench
  expect session.selected_probe is none and not session.can_undo()
}

test "undoing in the middle of a drag takes the drag back, and ends it" {
  var session = two_magnet_session()
  _ = press(edit session, :yours, at(0.0, 0.0), :puff)
  session.drag(at(2.0, 0.0))
  session.undo()
  session.drag(at(2.0, 1.0))
  session.lift()
  expect guess(session) == guess(two_magnet_session())
}

test "switching the storm is one step to undo, and counts as work" {
  var session = two_magnet_session()
  session.switch_storm()
  expect session.has_work_to_lose() and Session(session.round).has_work_to_lose()
  session.undo()
  expect not session.round.bench.sources.has_storm() and not session.has_work_to_lose()
  session.redo()
  expect session.round.bench.sources.has_storm()
}

type Step =
  | press(Side, i8, i8, Kind)
  | drag(i8, i8)
  | lift
  | cancel
  | undo
  | redo
  | turn(i8)
  | remove
  | nudge(i8, i8)
  | next_magnet
  | place(Kind)
  | switch_storm
  | select(u8)
  | switch_just_one

fn take_step(edit session: Session, step: Step) {
  match step {
    :press(side, x, y, tool) => _ = press(edit session, side, at(F64(x), F64(y)) / 20.0, tool)
    :drag(x, y) => session.drag(at(F64(x), F64(y)) / 10.0)
    :lift => session.lift()
    :cancel => session.cancel()
    :undo => session.undo()
    :redo => session.redo()
    :turn(eighths) => session.turn_magnet(eighths)
    :nudge(across, down) => session.nudge(across % 2, down % 2)
    :next_magnet => session.next_magnet()
    :place(kind) => _ = session.place_in_open(kind)
    :remove => session.remove_probe()
    :switch_storm => session.switch_storm()
    :select(bar) => {
      out = session.round.bench.sources.probes
      if not out.is_empty() { session.select_probe(out[bar % out.size].name) }
    }
    :switch_just_one => session.switch_just_one()
  }
}

test "whatever is done, no magnet is lost, and Undo leads back to the start" (steps: List<Step>) {
  var session = two_magnet_session()
  start = copy session.round.bench
  for step in steps {
    take_step(edit session, step)
    expect guess(session).size == 2
    if session.selected_probe is some(name) {
      expect session.round.bench.sources.get(name) is not none
    }
  }

  for _ in steps { session.undo() }
  expect session.round.bench == start
}

// The hidden magnet is at (0, 2), facing down, and the storm reads 144°.
fn one_magnet_in_a_storm() -> Session {
  var session = Session(Round(Puzzle { level: 1, number: 1 }))
  session.switch_storm()
  session
}

fn storm_bar(session: Session) -> Int? {
  session.round.compare().observations.first_where(it => it.source == :storm)?.degrees()
}

// The bar reads 180°, 165°, 144° and 126° at these four points.
test "a drag is compared with where it began, all the way" {
  var session = one_magnet_in_a_storm()
  _ = press(edit session, :yours, at(0.0, 0.0), :puff)
  trends = [2.0, 1.0, 0.0, -1.0].map(y => {
    session.drag(at(0.0, y))
    session.trend
  })

  expect trends == [some(Trend.colder), :colder, none, :warmer]
  session.lift()
  expect session.trend == :warmer
}

test "the word stays until a magnet really moves or turns" {
  var session = one_magnet_in_a_storm()
  swipe(edit session, :yours, [at(0.0, 2.0)])
  expect session.trend == :colder
  session.nudge(0, 1)
  swipe(edit session, :yours, [at(0.0, 2.0), at(0.3, 2.0)])
  swipe(edit session, :yours, [at(5.0, 5.0), at(5.0, -5.0)])
  session.nudge(1, 0)
  session.remove_probe()
  session.cancel()
  session.hint()
  session.reveal_magnets()
  expect session.trend == :colder

  swipe(edit session, :yours, [at(0.0, 2.0)])
  expect session.trend == :warmer and storm_bar(session) == 167
}

// This goes by the bar itself, as a visitor would.
test "whatever is done, the word is what the storm's bar says it should be" (steps: List<Step>) {
  var session = one_magnet_in_a_storm(), began = storm_bar(session), wanted: Trend? = none
  for step in steps {
    (was, was_held) = (guess(session), session.held() is not none)
    if not was_held or step is not (:drag(_, _) | :lift) { began = storm_bar(session) }
    take_step(edit session, step)

    if step is :undo | :redo | :switch_storm or (step == :cancel and was_held) {
      wanted = none
    } else if guess(session) != was and began is some(from) and storm_bar(session) is some(to) {
      wanted = if to < from { :warmer } else if to > from { :colder } else { none }
    }

    expect session.trend == wanted
  }
}

const puff_1 = Name { kind: :puff, number: 0 }

// Puff 1 is at (4.2, 0), and Puff 2 is at (-4.2, 0).
fn just_puff_1() -> Session {
  var session = one_magnet_in_a_storm()
  session.select_probe(puff_1)
  session.switch_just_one()
  session
}

test "the one that's showing can be picked up, and pressing another is like pressing the sky" {
  for side in Side.all {
    var session = just_puff_1()
    expect grip_at(session, side, at(4.2, 0.0)) is :probe(_, _)
    expect grip_at(session, side, at(-4.2, 0.0)) == :sky
    session.switch_just_one()
    expect grip_at(session, side, at(-4.2, 0.0)) is :probe(_, _)
  }
}

test "switching Just one in the middle of a drag leaves the word, and the drag is still one step" {
  var session = just_puff_1()
  _ = press(edit session, :yours, at(0.0, 0.0), :puff)
  session.drag(at(0.0, 1.0))
  session.switch_just_one()
  expect session.just_one is none and session.trend == :colder
  session.drag(at(0.0, 2.0))
  session.lift()
  expect guess(session) == [magnet(0, 2, :up)]
  session.undo()
  expect guess(session) == [magnet(0, 0, :up)]
}

test "a canceled drag turns Just one off only if it takes away the one that's showing" {
  for (start, stays_on) in [(at(4.2, 0.0), true), (at(5.0, 5.0), false)] {
    var session = just_puff_1()
    _ = press(edit session, :mystery, start, :puff)
    session.drag(at(5.0, -5.0))
    session.cancel()
    expect session.just_one == if stays_on { some(puff_1) } else { none }
  }
}

test "Redo turns Just one off when it erases the one that's showing, even if that isn't selected" {
  var session = just_puff_1()
  session.remove_probe()
  session.undo()
  session.select_probe(puff_1)
  session.switch_just_one()
  session.next_magnet()
  expect session.just_one == puff_1
  session.redo()
  expect session.just_one is none
}

test "a ninth puff is the oldest used again, and goes on showing when Undo puts it back" {
  var session = just_puff_1()
  for _ in 0..6 { _ = session.place_in_open(:puff) }
  expect session.just_one?.title() == "Puff 8"
  _ = session.place_in_open(:puff)
  expect session.just_one == puff_1
  session.undo()
  expect session.just_one == puff_1
}

test "whatever is done, Just one shows the latest probe to be selected, until that's gone" (
  steps: List<Step>,
) {
  var session = just_puff_1(), is_on = true, latest = puff_1
  for step in steps {
    take_step(edit session, step)
    latest = session.selected_probe else latest
    if step == :switch_just_one { is_on = not is_on and session.selected_probe is not none }
    if not session.round.bench.sources.probes.any(it => it.name == latest) { is_on = false }

    expect session.just_one == if is_on { some(latest) } else { none }
    if is_on and session.held() is some(:probe(held, _)) { expect held == latest }
  }
}

test "whatever is done, a press in the marker's ring finds a probe there" (steps: List<Step>) {
  var session = just_puff_1()
  for step in steps {
    take_step(edit session, step)
    marked = session.round.compare().worst()?.probe() else continue
    for side in Side.all { expect grip_at(session, side, marked.at) is :probe(_, _) }
  }
}
