import ./helpers { at, magnet }
import ./magnets { Magnets }
import ./round { Bench }

fn hinted(number: puzzle.PlanetNumber) -> Round {
  var round = Round(Puzzle { level: 2, number })
  round.hint()
  round
}

test "the ten latest planets are remembered, however often each was saved" {
  var memory = Memory {}
  for number in 1..=11 {
    for _ in 0..3 { memory.keep(hinted(number)) }
  }

  expect memory.recall(Puzzle { level: 2, number: 1 }).hints.is_empty()
  for number in 2..=11 {
    expect memory.recall(Puzzle { level: 2, number }) == hinted(number)
  }
}

test "a round is the same to the last digit after it's been stored" (x: i16, y: i16) {
  var round = hinted(1), bench = copy hinted(1).bench, memory = Memory {}
  _ = bench.probes.place(:compass, at(F64(x), F64(y)) / 4321.0)
  round.set_bench(bench)
  round.reveal_magnets()
  memory.keep(round)
  expect json.decode<Memory>(json.encode(memory)).recall(round.puzzle) == round
}

test "progress that doesn't suit its planet gives a new round" {
  good = hinted(1).progress()
  spot = magnet(2, 0, :up).spot
  for bad in [
    Progress { ..good, hints: [spot] },
    Progress { ..good, bench: Bench { ..good.bench, guess: Magnets.of([]) } },
  ] {
    expect Memory { rounds: [bad] }.recall(good.puzzle) == Round(good.puzzle)
  }
}

test "stored text that puts two magnets on one point isn't read" {
  text = json.encode(Memory { rounds: [hinted(1).progress()] })
  expect json.try_decode<Memory>(text) is not none
  expect json.try_decode<Memory>(text.replace(`{"x":-1,"y":0}`, `{"x":0,"y":0}`)) is none
}
