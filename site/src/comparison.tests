import ./helpers { at, magnet, probes_at }
import ./magnets { Magnet }
import ./probes { Kind }

test "turning a central magnet by 45° turns every needle by about 45°" {
  sources = probes_at([(:compass, 4.0, 0.0), (:compass, -3.0, 3.0)])
  comparison =
    compare(Magnets.of([magnet(0, 0, :up)]), Magnets.of([magnet(0, 0, :up_right)]), sources)
  expect comparison.observations.all(it => 44_500 < it.misfit < 45_500)
  expect comparison.fitting_count() == 0 and not comparison.all_fit()
}

test "the worst observation is the one that's beside the misplaced magnet" {
  // The first needle is on both magnets' axis, and the second is far from either.
  sources = probes_at([
    (:compass, 4.0, 0.0), (:compass, -3.0, 2.0), (:compass, 1.0, 3.5), (:compass, -4.0, 1.0),
  ])
  comparison =
    compare(Magnets.of([magnet(0, 0, :right)]), Magnets.of([magnet(1, 0, :right)]), sources)
  expect comparison.worst()?.probe()?.name.tag() == "C"
  expect comparison.fitting_count() == 1
}

test "a tie goes to the oldest, whatever its name and wherever it is in the list" {
  // Every needle points backward. Compass A is put down again, so it becomes newer than B.
  var sources = probes_at([(:compass, 4.0, 0.0), (:puff, 4.2, 0.0), (:compass, -4.0, 0.0)])
  sources.remove(sources.probes[0].name)
  _ = sources.place(:compass, at(5.0, 0.0))
  comparison = compare(Magnets.of([magnet(0, 0, :up)]), Magnets.of([magnet(0, 0, :down)]), sources)
  expect comparison.observations.map(it => it.source.title())
    == ["Puff 1", "Compass B", "Compass A"]
  expect comparison.observations.map(it => it.degrees()) == [86, 180, 180]
  expect comparison.worst_index() == 1 and comparison.worst()?.probe()?.name.tag() == "B"
}

test "with no probes there's no marker, and nothing is said to fit" {
  magnets = Magnets.of([magnet(0, 0, :up)])
  comparison = compare(magnets, magnets, Sources())
  expect comparison.worst() is none and not comparison.all_fit()
}

test "the right magnets fit perfectly, in any order" (
  wanted: [Magnet; 4],
  places: [(Kind, i8, i8); 3],
  has_storm: Bool,
) {
  hidden = Magnets.of(wanted)
  var sources = probes_at(places.map(((kind, x, y)) => (kind, F64(x) / 16.0, F64(y) / 16.0)))
  if has_storm { sources.switch_storm() }
  comparison = compare(hidden, Magnets.of(hidden.all.reversed()), sources)
  expect comparison.observations.all(it => it.misfit == 0) and comparison.all_fit()
  expect comparison.worst_index() == 0 and comparison.worst()?.probe() == sources.probes[0]
}

test "the storm stands among the probes by its age, which settles a tie" {
  (up, down) = (Magnets.of([magnet(0, 2, :up)]), Magnets.of([magnet(0, 2, :down)]))
  var sources = probes_at([(:compass, 0.0, 4.2)])
  sources.switch_storm()
  _ = sources.place(:compass, at(4.0, 0.0))
  expect compare(down, up, sources).observations.map(it => (it.source.title(), it.misfit))
    == [("Compass A", 180_000), ("Storm", 180_000), ("Compass B", 180_000)]
  expect compare(down, up, sources).worst()?.source.title() == "Compass A"
  sources.remove(sources.probes[0].name)
  expect compare(down, up, sources).worst()?.source == :storm
}

// This follows README.md's words for the storm, and shares no sum with the code.
fn plain_glows(magnets: Magnets) -> List<F64> {
  List.filled_by(72, place => {
    out = at(F64(place * 5).to_radians().sin(), -F64(place * 5).to_radians().cos())
    var field = at(0.0, 0.0)
    for it in magnets.all {
      for (pole, sign) in [(it.north_pole(), 1.0), (it.south_pole(), -1.0)] {
        offset = out * 3.1 - pole
        field = field + offset * (sign / offset.length().powi(2))
      }
    }

    if field.length() < 0.015 { 0.0 } else { field.dot(out) }
  })
}

test "the storm's misfit and its ring match plain sums" (hidden: [Magnet; 4], guess: [Magnet; 4]) {
  var sources = Sources()
  sources.switch_storm()
  it = compare(Magnets.of(hidden), Magnets.of(guess), sources).observations[0]
  (real, yours) = (plain_glows(Magnets.of(hidden)), plain_glows(Magnets.of(guess)))
  differences = List.filled_by(72, place => (real[place] - yours[place]).abs())
  degrees = differences.sum() / (real + yours).sum(glow => glow.abs()) * 180.0
  expect F64(it.misfit).is_near(degrees * 1000.0, 0.501)

  ring = it.marked_point()
  place = (ring.x.atan2(-ring.y).to_degrees() / 5.0).round().to_int_clamped().floor_mod(72)
  expect differences.all(other => other < differences[place] + 1e-8)
  expect ring.length().is_near(3.1, 1e-9)
}
