import ./helpers { magnet }

// It hides (-2, 0) facing up and right, (2, 0) facing left, and (-1, 2) facing down and left.
fn three_magnet_round() -> Round { Round(Puzzle { level: 3, number: 1 }) }

fn guess(edit round: Round, magnets: [Magnet]) {
  round.set_bench(Bench { ..round.bench, guess: Magnets.of(magnets) })
}

test "a round opens with auroras to look at, and with something to fix" (puzzle: Puzzle) {
  round = Round(puzzle)
  probes = round.bench.sources.probes
  expect probes.map(probe => probe.name.title()) == ["Puff 1", "Puff 2", "Compass A"]
  expect aurora_count(Field.of(round.hidden), probes[0].at) > 0
  expect probes[0].at.distance_to(probes[1].at) > 1.0
  expect not Field.of(round.hidden).is_too_weak(probes[2].at)
  expect not round.compare().all_fit()
}

test "the verdict counts magnets that are found, and those that are only turned wrong" {
  var round = three_magnet_round()
  guess(edit round, [magnet(2, 0, :left), magnet(-1, 2, :up), magnet(0, 0, :up_right)])
  round.reveal_magnets()
  expect round.verdict == Verdict { found: 1, misturned: 1, all_fitted: false }
  expect not round.is_solved()
}

test "the right magnets win in any order" {
  var round = three_magnet_round()
  guess(edit round, round.hidden.all.reversed())
  expect not round.is_solved()
  round.reveal_magnets()
  expect round.verdict == Verdict { found: 3, misturned: 0, all_fitted: true } and round.is_solved()
}

test "hints mark each magnet once, beginning with those that have been missed" {
  var round = three_magnet_round()
  guess(edit round, [magnet(-2, 0, :up), magnet(0, 0, :up), magnet(1, 0, :up)])
  for _ in 0..4 { round.hint() }
  expect round.hints.map(spot => (spot.x, spot.y)) == [(2, 0), (-1, 2), (-2, 0)]
  expect not round.can_hint()
}

test "copying the magnets after a loss, and revealing again, doesn't win" {
  var round = three_magnet_round()
  round.reveal_magnets()
  guess(edit round, copy round.hidden.all)
  round.reveal_magnets()
  expect round.verdict?.found == 0 and not round.is_solved() and round.next_level() == 3
}

test "a win leads to the next level, and a win at the last one stays there" {
  for level in puzzle.levels {
    var round = Round(Puzzle { level, number: 1 })
    guess(edit round, copy round.hidden.all)
    round.reveal_magnets()
    expect round.is_solved() and round.next_level() == min(level + 1, 4)
  }
}
