import ../comparison { Comparison, Observation, compare }
import ../helpers { at, magnet, probes_at }
import ../magnets { Magnet, Magnets }
import ../probes { Kind }
import ../puzzle
import ../reading { Reading }
import ../round { Round }
import ../sight { Sight }
import ../sources { Sources }
import ../trace { Ending }
import ../world { Side }

// These measure the drawing for themselves, and share no sizes with the code.
fn distance_to_box(point: Vector, middle: Vector, half_width: F64, half_height: F64) -> F64 {
  offset = point - middle
  max(offset.x.abs() - half_width, 0.0).hypot(max(offset.y.abs() - half_height, 0.0))
}

fn ends_of(reading: Reading, ending: Ending) -> List<Vector> {
  if reading is :curtain(curtain) and ending == :faded { return curtain.crosses() }
  :streams(along, against) = reading else return []
  [along, against].filter(it => it.ending == ending).map(it => it.end())
}

fn shown_crosses(it: Observation, side: Side) -> List<Vector> {
  ends_of(it.real, :faded) + ends_of(it.reading_on(side), :faded)
}

// The points of both chevrons.
fn shown_arrows(it: Observation, side: Side) -> List<Vector> {
  :streams(along, against) = it.reading_on(side) else return []
  [along, against].filter(stream => stream.ending == :escaped).flat_map(stream => {
    forward = (stream.end() - stream.points[stream.points.size - 2]).with_length(1.0)
    [(0.12, 0.0), (0.27, 0.15), (0.27, -0.15), (0.3, 0.0), (0.45, 0.15), (0.45, -0.15)].map(
      ((back, aside)) => stream.end() - forward * back + at(-forward.y, forward.x) * aside
    )
  })
}

// Spreads bytes over the sky. Some fall beyond the edge, and so are pushed up against it.
fn scattered(places: [(Kind, u8, u8)]) -> Sources {
  probes_at(places.map(((kind, x, y)) => (kind, (F64(x) - 127.5) / 20.0, (F64(y) - 127.5) / 20.0)))
}

fn layout_of(side: Side, comparison: Comparison, just_one: Name? = none) -> Layout {
  Layout.of(Marks.of(side, Sight.of(comparison, just_one), none))
}

fn expect_readable_tags(layout: Layout, comparison: Comparison, side: Side) {
  tagged = comparison.observations.filter(it => it.source is not :storm)
  expect layout.tags.map(it => it.name.title()) == tagged.map(it => it.source.title())
  for i, it in tagged {
    tag = layout.tags[i].patch.middle
    expect tag.distance_to(it.marked_point()) < 0.55 and max(tag.x.abs(), tag.y.abs()) < 5.8
    expect shown_crosses(it, side).all(cross => cross.distance_to(tag) > 0.38)
    expect shown_arrows(it, side).all(point => point.distance_to(tag) > 0.22)
  }
}

fn expect_pointing_flag(flag: Flag, worst: Observation) {
  expect flag.middle.x.abs() + 0.85 < 6.0 and flag.middle.y.abs() + 0.25 < 6.0

  // It starts just outside the ring, points at its center, and ends on the label.
  ring = if worst.probe()?.name.kind == :compass { 0.72 } else { 0.45 }
  center = worst.probe()?.at else worst.marked_point()
  expect (center + flag.way * (ring + 0.08)).distance_to(flag.tip) < 0.001
  expect distance_to_box(flag.tip + flag.way * flag.pointer_length, flag.middle, 0.85, 0.25) == 0.0
}

test "however crowded the sky, tags clear their own marks, and the flag points at the worst" (
  hidden: [Magnet; 2],
  guess: [Magnet; 2],
  places: [(Kind, u8, u8); 13],
  has_storm: Bool,
) {
  var sources = scattered(places)
  if has_storm { sources.switch_storm() }
  comparison = compare(Magnets.of(hidden), Magnets.of(guess), sources)
  worst = comparison.worst() else panic("there are probes")
  for side in Side.all {
    layout = layout_of(side, comparison)
    expect_readable_tags(layout, comparison, side)
    expect_pointing_flag(layout.flag else panic("there's a worst"), worst)
  }
}

test "before the reveal, a lone puff's flag is clear wherever the puff is" {
  set_time_limit(120s)

  for (hidden, guess) in [
    (magnet(0, 2, :down), magnet(0, 0, :up)),
    (magnet(-2, 1, :up_right), magnet(2, -1, :left)),
  ] {
    for x in 0..=255 by 5 {
      for y in 0..=255 by 5 {
        puff = scattered([(:puff, u8(x), u8(y))])
        comparison = compare(Magnets.of([hidden]), Magnets.of([guess]), puff)
        for side in Side.all { expect_clear_flag(comparison, side) }
      }
    }
  }
}

fn expect_clear_flag(comparison: Comparison, side: Side) {
  (layout, it) = (layout_of(side, comparison), comparison.observations[0])
  flag = layout.flag else panic("there's a worst")
  expect_readable_tags(layout, comparison, side)
  expect_pointing_flag(flag, it)
  expect shown_crosses(it, side)
    .all(cross => distance_to_box(cross, flag.middle, 0.72, 0.14) > 0.19)
  expect distance_to_box(layout.tags[0].patch.middle, flag.middle, 0.85, 0.25) > 0.2

  expect layout.captions.map(caption => caption.stream.trace.end())
    == ends_of(it.reading_on(side), :faded)
  for caption in layout.captions {
    expect distance_to_box(caption.patch.middle, flag.middle, 0.85 + 0.68, 0.25 + 0.12) > 0.0
  }
}

// The puff's green stream comes down at 10° above the horizontal, under the flag's usual place.
test "the flag leaves its usual side if an aurora is there" {
  sources = probes_at([(:puff, 4.2, 0.0)])
  comparison = compare(Magnets.of([magnet(0, 2, :down)]), Magnets.of([magnet(0, 0, :up)]), sources)
  expect layout_of(:mystery, comparison).flag?.way == at(0.0, 1.0)
  expect layout_of(:yours, comparison).flag?.way == at(0.0, -1.0)
}

test "with the storm and the opening probes, its flag spoils no cross, probe, tag or magnet" {
  set_time_limit(120s)

  var marked = 0, spoiled = List<Text>()
  for level in puzzle.levels {
    for number in 1..=300 {
      opening = Round(puzzle.Puzzle { level, number })
      var sources = opening.bench.sources
      sources.switch_storm()
      comparison = compare(opening.hidden, opening.bench.guess, sources)
      if comparison.worst()?.source != :storm { continue }

      marked += 1
      for side in Side.all {
        if not is_storm_flag_clear(comparison, side) {
          spoiled.push("{level}/{number} {side.name}")
        }
      }
    }
  }

  expect marked > 100 and spoiled == []
}

fn is_storm_flag_clear(comparison: Comparison, side: Side) -> Bool {
  (layout, all) = (layout_of(side, comparison), comparison.observations)
  flag = layout.flag else panic("there's a worst")
  expect_pointing_flag(flag, all[3])
  all
      .flat_map(it => shown_crosses(it, side))
      .all(cross => distance_to_box(cross, flag.middle, 0.72, 0.14) > 0.19)
    and all[..3].all(it => distance_to_box(it.marked_point(), flag.middle, 0.85, 0.25) > 0.4)
    and layout.tags.all(it => distance_to_box(it.patch.middle, flag.middle, 0.85, 0.25) > 0.2)
    and distance_to_box(at(0.0, 0.0), flag.middle, 0.85, 0.25) > 2.72
}

// The mystery planet's curtain is 0.94 tall at 6 o'clock, just where the label would be.
test "the storm's flag leaves the top of the curtain in view" {
  var sources = Sources()
  sources.switch_storm()
  comparison = compare(Magnets.of([magnet(0, 1, :down)]), Magnets.of([magnet(0, 0, :up)]), sources)
  for side in Side.all {
    flag = layout_of(side, comparison).flag else panic("there's a worst")
    expect distance_to_box(at(0.0, 4.04), flag.middle, 0.85, 0.25) > 0.1
  }
}

test "with just one showing, only it and the worst have labels, and the flag points at the worst" (
  hidden: [Magnet; 2],
  guess: [Magnet; 2],
  places: [(Kind, u8, u8); 5],
  has_storm: Bool,
) {
  var sources = scattered(places)
  if has_storm { sources.switch_storm() }
  comparison = compare(Magnets.of(hidden), Magnets.of(guess), sources)
  worst = comparison.worst() else panic("there are probes")
  for probe in sources.probes {
    for side in Side.all {
      layout = layout_of(side, comparison, just_one: probe.name)
      expect layout.tags.map(it => it.name) == sources.probes
        .map(it => it.name)
        .filter(it => it == probe.name or it == worst.probe()?.name)
      expect layout.captions.all(it => it.stream.puff == probe.name)
      expect_pointing_flag(layout.flag else panic("there's a worst"), worst)
    }
  }
}

// The puff's stream fades at (0, -4.95), and the compass's ring is where "too weak" would go.
test "a caption makes way for the marker's ring, even round a probe that shows only for the marker" {
  var sources = Sources()
  compass = sources.place(:compass, at(0.0, -4.0))
  puff = sources.place(:puff, at(0.0, -3.5))
  comparison = compare(Magnets.of([magnet(0, 2, :down)]), Magnets.of([magnet(0, 0, :up)]), sources)
  expect comparison.worst()?.probe()?.name == compass
  captions = layout_of(:mystery, comparison, just_one: puff).captions
  expect captions.map(it => distance_to_box(at(0.0, -4.0), it.patch.middle, 0.7, 0.13) > 0.76)
    == [true]
}
