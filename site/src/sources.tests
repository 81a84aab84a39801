import ./helpers { at }
import ./probes { orbit }

fn tags(sources: Sources) -> Text { sources.probes.map(probe => probe.name.tag()).join("") }

test "puffs are numbered and compasses are lettered, and a freed name is used again" {
  var sources = Sources()
  first = sources.place(:puff, at(4.0, 0.0))
  _ = sources.place(:compass, at(4.0, 1.0))
  _ = sources.place(:puff, at(4.0, 2.0))
  sources.remove(first)
  sources.remove(first)
  expect tags(sources) == "A2" and sources.left(:puff) == 7 and sources.left(:compass) == 4
  expect sources.place(:puff, at(4.0, 3.0)).title() == "Puff 1"
}

test "a sixth compass is the oldest one, picked up" {
  var sources = Sources()
  _ = sources.place(:puff, at(-4.0, 0.0))
  for i in 0..7 { _ = sources.place(:compass, at(4.0, F64(i) / 2.0)) }
  expect tags(sources) == "1CDEAB" and sources.left(:compass) == 0
  expect sources.get(Name { kind: :compass, number: 0 })?.at == at(4.0, 2.5)
}

test "a probe stays in the sky, wherever it's put or dragged" (x: i8, y: i8, is_dragged: Bool) {
  point = at(F64(x) / 10.0, F64(y) / 10.0)
  var sources = Sources()
  name = sources.place(:puff, if is_dragged { at(4.0, 0.0) } else { point })
  if is_dragged { sources.move(name, point) }
  placed = sources.probes[0].at
  expect placed.length() > 3.49 and placed.x.abs() < 5.61 and placed.y.abs() < 5.61
  if 3.5 < point.length() < 5.6 { expect placed == point }
}

test "the most open point is across the planet from a lone probe" {
  var sources = Sources()
  _ = sources.place(:puff, at(0.0, 5.0))
  expect (sources.most_open(orbit) else Vector {}).distance_to(at(0.0, -4.2)) < 1e-9
}

test "the storm uses up nothing, and keeps its age as older probes are picked up" {
  var sources = Sources()
  for _ in 0..2 { _ = sources.place(:compass, at(4.0, 0.0)) }
  sources.switch_storm()
  expect sources.left(:puff) == 8 and sources.left(:compass) == 3
  for older in [2, 2, 2, 1, 0, 0] {
    _ = sources.place(:compass, at(4.0, 0.0))
    expect sources.older_than_storm == older
  }

  sources.switch_storm()
  expect not sources.has_storm() and tags(sources) == "DEABC"
  sources.switch_storm()
  expect sources.older_than_storm == 5
}
