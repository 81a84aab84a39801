import ./helpers { at, field_of, magnet }
import ./magnets { Magnet }
import ./world

fn points_of(map: FieldMap) -> List<Vector> {
  map.lines.flat_map(line => line.against.points + line.along.points)
}

test "every part of the sky has a line nearby, or is marked as too weak" (
  wanted: [Magnet; 4],
  count: u8,
) {
  set_time_limit(120s)

  map = FieldMap.of(field_of(wanted[..1 + Int(count) % 4]))
  drawn = points_of(map)
  for y in -5..=5 {
    for x in -5..=5 {
      point = at(F64(x), F64(y)) * 1.13
      expect map.dead_points.any(it => it.distance_to(point) < 0.15)
        or drawn.any(it => it.distance_to(point) < 0.85)
    }
  }

  expect map.lines.all(
    line => max(line.along.points.size, line.against.points.size) < trace.most_points
  )
}

test "a central magnet's field is too weak only in the corners" {
  map = FieldMap.of(field_of([magnet(0, 0, :up)]))
  expect map.dead_points.size > 100 and map.dead_points.all(point => point.length() > 6.9)
  expect points_of(map).all(point => point.length() < 7.05)
}

test "a point belongs to the nearest cell of the lattice" (x: i16, y: i16) {
  point = at(F64(x % 600), F64(y % 600)) / 100.0
  expect center_of(cell_of(point)).distance_to(point) < 0.1415
}

test "the lattice reaches to a fifth of a step from each edge of the sky" {
  edge = world.sky_reach - 0.2
  expect center_of((29, -29)).distance_to(at(edge, -edge)) < 1e-9
}
