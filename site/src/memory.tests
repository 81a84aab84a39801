import ./helpers { at, magnet }
import ./magnets { Magnets }
import ./round { Bench }

fn hinted(number: puzzle.PlanetNumber) -> Round {
  var round = Round(Puzzle { level: 2, number })
  round.hint()
  round
}

test "the ten latest planets are remembered, however often each was saved" {
  var memory = Memory {}
  for number in 1..=11 {
    for _ in 0..3 { memory.keep(hinted(number)) }
  }

  expect memory.recall(Puzzle { level: 2, number: 1 }).hints.is_empty()
  for number in 2..=11 {
    expect memory.recall(Puzzle { level: 2, number }) == hinted(number)
  }
}

test "a round is the same to the last digit after it's been stored" (x: i16, y: i16) {
  var round = hinted(1), bench = copy hinted(1).bench, memory = Memory {}
  _ = bench.sources.place(:compass, at(F64(x), F64(y)) / 4321.0)
  round.set_bench(bench)
  round.reveal_magnets()
  memory.keep(round)
  expect json.decode<Memory>(json.encode(memory)).recall(round.puzzle) == round
}

test "progress that doesn't suit its planet gives a new round" {
  good = hinted(1).progress()
  spot = magnet(2, 0, :up).spot
  for bad in [
    Progress { ..good, hints: [spot] },
    Progress { ..good, bench: Bench { ..good.bench, guess: Magnets.of([]) } },
  ] {
    expect Memory { rounds: [bad] }.recall(good.puzzle) == Round(good.puzzle)
  }
}

test "stored text that puts two magnets on one point isn't read" {
  text = json.encode(Memory { rounds: [hinted(1).progress()] })
  expect json.try_decode<Memory>(text) is not none
  expect json.try_decode<Memory>(text.replace(`{"x":-1,"y":0}`, `{"x":0,"y":0}`)) is none
}

test "the storm is stored with its age, and an age that can't be isn't read" {
  var round = hinted(1), bench = copy hinted(1).bench, memory = Memory {}
  bench.sources.switch_storm()
  _ = bench.sources.place(:puff, at(5.0, 5.0))
  round.set_bench(bench)
  memory.keep(round)
  text = json.encode(memory)
  expect json.decode<Memory>(text).recall(round.puzzle).bench.sources.older_than_storm == 3
  expect json.try_decode<Memory>(text.replace(`_storm":3`, `_storm":5`)) is none
}

// The last version without a storm wrote this.
const stored_before_storms = [
  `{"rounds":[{"puzzle":{"level":1,"number":1},"bench":{"guess":{"all":[`,
  `{"spot":{"x":0,"y":0},"heading":"up"}]},"probes":{"all":[`,
  `{"name":{"kind":"puff","number":0},"at":{"x":4.2,"y":0}},`,
  `{"name":{"kind":"puff","number":1},"at":{"x":-4.2,"y":5.143516556418884e-16}},`,
  `{"name":{"kind":"compass","number":0},"at":{"x":2.571758278209442e-16,"y":4.2}}]}},`,
  `"hints":[],"verdict":{"found":0,"misturned":0,"all_fitted":false}},`,
  `{"puzzle":{"level":2,"number":1},"bench":{"guess":{"all":[`,
  `{"spot":{"x":0,"y":1},"heading":"up_right"},{"spot":{"x":-1,"y":0},"heading":"up"}]},`,
  `"probes":{"all":[`,
  `{"name":{"kind":"puff","number":0},"at":{"x":1.087039989430587,"y":4.056888470414087}},`,
  `{"name":{"kind":"puff","number":1},"at":{"x":-1.0870399894305867,"y":-4.056888470414087}},`,
  `{"name":{"kind":"compass","number":0},"at":{"x":-4.056888470414086,"y":1.0870399894305882}},`,
  `{"name":{"kind":"compass","number":1},"at":{"x":4.056888470414087,"y":-1.0870399894305869}}`,
  `]}},"hints":[{"x":0,"y":-2}]}]}`,
]

test "rounds that were stored before there were storms come back whole, with the storm off" {
  memory = json.decode<Memory>(stored_before_storms.join(""))
  lost = memory.recall(Puzzle { level: 1, number: 1 })
  expect lost.verdict?.found == 0 and lost.bench.sources.probes.size == 3

  played = memory.recall(Puzzle { level: 2, number: 1 })
  expect played.bench.guess.all == [magnet(0, 1, :up_right), magnet(-1, 0, :up)]
  expect played.bench.sources.probes.map(it => it.name.tag()) == ["1", "2", "A", "B"]
  expect played.bench.sources.probes[3].at == at(4.056888470414087, -1.0870399894305869)
  expect played.hints == [magnet(0, -2, :up).spot] and not played.is_revealed()
  expect not lost.bench.sources.has_storm() and not played.bench.sources.has_storm()
}

// A version with the storm wrote this.
const stored_with_storm = [
  `{"rounds":[{"puzzle":{"level":1,"number":77},"bench":{"guess":{"all":[`,
  `{"spot":{"x":-1,"y":2},"heading":"down_right"}]},"probes":{"all":[`,
  `{"name":{"kind":"puff","number":0},"at":{"x":-2.9698484809834995,"y":2.9698484809835}},`,
  `{"name":{"kind":"puff","number":1},"at":{"x":2.973671448842815,"y":-1.845881392272286}},`,
  `{"name":{"kind":"compass","number":0},"at":{"x":2.9698484809835,"y":2.9698484809834995}},`,
  `{"name":{"kind":"puff","number":2},"at":{"x":-2.647688011605287,"y":2.2890496266358324}},`,
  `{"name":{"kind":"puff","number":3},"at":{"x":2.571758278209442e-16,"y":4.2}},`,
  `{"name":{"kind":"puff","number":5},"at":{"x":-7.715274834628325e-16,"y":-4.2}},`,
  `{"name":{"kind":"puff","number":6},"at":{"x":-4.2,"y":5.143516556418884e-16}},`,
  `{"name":{"kind":"puff","number":7},"at":{"x":0.08009487974877416,"y":-4.064717909869026}}],"older_than_storm":8}},`,
  `"hints":[{"x":-1,"y":-2}],"verdict":{"found":0,"misturned":0,"all_fitted":false}}]}`,
]

test "a round that was stored with the storm on comes back, and is stored again in the same form" {
  var memory = json.decode<Memory>(stored_with_storm.join(""))
  round = memory.recall(Puzzle { level: 1, number: 77 })
  expect round.bench.sources.oldest_first().map(it => it.title())
    == ["Puff 1", "Puff 2", "Compass A", "Puff 3", "Puff 4", "Puff 6", "Puff 7", "Puff 8", "Storm"]
  memory.keep(round)
  expect json.encode(memory) == stored_with_storm.join("")
}
