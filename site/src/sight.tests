import ./puzzle { Puzzle }
import ./round { Round }

fn titles(sight: Sight) -> List<Text> { sight.observations.map(it => it.source.title()) }

test "one probe shows with the storm, and the marker stays on the worst of them all" {
  var round = Round(Puzzle { level: 1, number: 1 })
  var bench = round.bench
  bench.probes.switch_storm()
  round.set_bench(bench)
  expect titles(Sight.of(round.compare(), none)) == ["Puff 1", "Puff 2", "Compass A", "Storm"]

  for probe in bench.probes.all {
    sight = Sight.of(round.compare(), probe.name)
    worst = sight.worst else panic("there are observations")
    expect titles(sight) == [probe.name.title(), "Storm"] and worst.source.title() == "Compass A"
    expect sight.shows(worst) == (probe.name.kind == :compass)
  }
}
