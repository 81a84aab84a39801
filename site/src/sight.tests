import ./puzzle { Puzzle }
import ./round { Round }

fn titles(sight: Sight) -> List<Text> { sight.shown.map(it => it.observation.source.title()) }

test "one probe shows with the storm, and so does the worst of them all" {
  var round = Round(Puzzle { level: 1, number: 1 })
  var bench = round.bench
  bench.sources.switch_storm()
  round.set_bench(bench)
  expect titles(Sight.of(round.compare(), none)) == ["Puff 1", "Puff 2", "Compass A", "Storm"]

  sights = bench.sources.probes.map(probe => Sight.of(round.compare(), probe.name))
  expect sights.map(it => titles(it).join(", "))
    == ["Puff 1, Compass A, Storm", "Puff 2, Compass A, Storm", "Compass A, Storm"]
  for sight in sights {
    expect sight.worst?.observation.source.title() == "Compass A"
    expect sight.shown.all(it => it.extent == :in_full)
  }
}
