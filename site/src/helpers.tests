import ./field { Field }
import ./field_map { FieldMap }
import ./grid { Heading, spot_at }
import ./magnets { Magnet, Magnets }
import ./probes { Kind }
import ./sources { Sources }
import ./storm { Curtain }
import ./vector { Vector }

pub fn magnet(x: Int, y: Int, heading: Heading) -> Magnet {
  Magnet { spot: spot_at(x, y) else panic("that's off the grid"), heading }
}

pub fn at(x: F64, y: F64) -> Vector { Vector { x, y } }

pub fn field_of(magnets: [Magnet]) -> Field { Field.of(Magnets.of(magnets)) }

pub fn curtain_of(magnets: [Magnet]) -> Curtain { Curtain.of(field_of(magnets)) }

pub fn probes_at(places: [(Kind, F64, F64)]) -> Sources {
  var sources = Sources()
  for (kind, x, y) in places { _ = sources.place(kind, at(x, y)) }
  sources
}

// Where the reveal's lines fade out, each of which should have a cross.
pub fn faded_ends(magnets: [Magnet]) -> List<Vector> {
  halves = FieldMap.of(field_of(magnets)).lines.flat_map(line => [line.against, line.along])
  halves.filter(half => half.ending == :faded).map(half => half.end())
}
