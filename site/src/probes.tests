import ./helpers { at }

fn tags(probes: Probes) -> Text { probes.all.map(probe => probe.name.tag()).join("") }

test "puffs are numbered and compasses are lettered, and a freed name is used again" {
  var probes = Probes()
  first = probes.place(:puff, at(4.0, 0.0))
  _ = probes.place(:compass, at(4.0, 1.0))
  _ = probes.place(:puff, at(4.0, 2.0))
  probes.remove(first)
  probes.remove(first)
  expect tags(probes) == "A2" and probes.left(:puff) == 7 and probes.left(:compass) == 4
  expect probes.place(:puff, at(4.0, 3.0)).title() == "Puff 1"
}

test "a sixth compass is the oldest one, picked up" {
  var probes = Probes()
  _ = probes.place(:puff, at(-4.0, 0.0))
  for i in 0..7 { _ = probes.place(:compass, at(4.0, F64(i) / 2.0)) }
  expect tags(probes) == "1CDEAB" and probes.left(:compass) == 0
  expect probes.get(Name { kind: :compass, number: 0 })?.at == at(4.0, 2.5)
}

test "a probe stays in the sky, wherever it's put or dragged" (x: i8, y: i8, is_dragged: Bool) {
  point = at(F64(x) / 10.0, F64(y) / 10.0)
  var probes = Probes()
  name = probes.place(:puff, if is_dragged { at(4.0, 0.0) } else { point })
  if is_dragged { probes.move(name, point) }
  placed = probes.all[0].at
  expect placed.length() > 3.49 and placed.x.abs() < 5.61 and placed.y.abs() < 5.61
  if 3.5 < point.length() < 5.6 { expect placed == point }
}

test "the most open point is across the planet from a lone probe" {
  var probes = Probes()
  _ = probes.place(:puff, at(0.0, 5.0))
  expect (probes.most_open(orbit) else Vector {}).distance_to(at(0.0, -4.2)) < 1e-9
}

test "the storm uses up nothing, and keeps its age as older probes are picked up" {
  var probes = Probes()
  for _ in 0..2 { _ = probes.place(:compass, at(4.0, 0.0)) }
  probes.switch_storm()
  expect probes.left(:puff) == 8 and probes.left(:compass) == 3
  for older in [2, 2, 2, 1, 0, 0] {
    _ = probes.place(:compass, at(4.0, 0.0))
    expect probes.older_than_storm == older
  }

  probes.switch_storm()
  expect not probes.has_storm() and tags(probes) == "DEABC"
  probes.switch_storm()
  expect probes.older_than_storm == 5
}
