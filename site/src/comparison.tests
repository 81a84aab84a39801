import ./helpers { at, magnet }
import ./magnets { Magnet }
import ./probes { Kind }

fn probes_at(places: [(Kind, F64, F64)]) -> Probes {
  var probes = Probes()
  for (kind, x, y) in places { _ = probes.place(kind, at(x, y)) }
  probes
}

test "turning a central magnet by 45° turns every needle by about 45°" {
  probes = probes_at([(:compass, 4.0, 0.0), (:compass, -3.0, 3.0)])
  comparison =
    compare(Magnets.of([magnet(0, 0, :up)]), Magnets.of([magnet(0, 0, :up_right)]), probes)
  expect comparison.observations.all(it => 44_500 < it.misfit < 45_500)
  expect comparison.fitting_count() == 0 and not comparison.all_fit()
}

test "the worst observation is the one that's beside the misplaced magnet" {
  // The first needle is on both magnets' axis, and the second is far from either.
  probes = probes_at([
    (:compass, 4.0, 0.0), (:compass, -3.0, 2.0), (:compass, 1.0, 3.5), (:compass, -4.0, 1.0),
  ])
  comparison =
    compare(Magnets.of([magnet(0, 0, :right)]), Magnets.of([magnet(1, 0, :right)]), probes)
  expect comparison.worst()?.probe.name.tag() == "C"
  expect comparison.fitting_count() == 1
}

test "a tie goes to the oldest, whatever its name and wherever it is in the list" {
  // Every needle points backward. Compass A is put down again, so it becomes newer than B.
  var probes = probes_at([(:compass, 4.0, 0.0), (:puff, 4.2, 0.0), (:compass, -4.0, 0.0)])
  probes.remove(probes.all[0].name)
  _ = probes.place(:compass, at(5.0, 0.0))
  comparison = compare(Magnets.of([magnet(0, 0, :up)]), Magnets.of([magnet(0, 0, :down)]), probes)
  expect comparison.observations.map(it => it.probe.name.tag()) == ["1", "B", "A"]
  expect comparison.observations.map(it => it.degrees()) == [86, 180, 180]
  expect comparison.worst_index() == 1 and comparison.worst()?.probe.name.tag() == "B"
}

test "with no probes there's no marker, and nothing is said to fit" {
  magnets = Magnets.of([magnet(0, 0, :up)])
  comparison = compare(magnets, magnets, Probes())
  expect comparison.worst() is none and not comparison.all_fit()
}

test "the right magnets fit perfectly, in any order" (
  wanted: [Magnet; 4],
  places: [(Kind, i8, i8); 3],
) {
  hidden = Magnets.of(wanted)
  probes = probes_at(places.map(((kind, x, y)) => (kind, F64(x) / 16.0, F64(y) / 16.0)))
  comparison = compare(hidden, Magnets.of(hidden.all.reversed()), probes)
  expect comparison.observations.all(it => it.misfit == 0) and comparison.all_fit()
  expect comparison.worst_index() == 0 and comparison.worst()?.probe == probes.all[0]
}
