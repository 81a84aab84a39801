import ./field { Field }
import ./grid { Heading, spot_at }
import ./magnets { Magnet, Magnets }
import ./probes { Kind, Probes }
import ./storm { Curtain }
import ./vector { Vector }

pub fn magnet(x: Int, y: Int, heading: Heading) -> Magnet {
  Magnet { spot: spot_at(x, y) else panic("that's off the grid"), heading }
}

pub fn at(x: F64, y: F64) -> Vector { Vector { x, y } }

pub fn field_of(magnets: [Magnet]) -> Field { Field.of(Magnets.of(magnets)) }

pub fn curtain_of(magnets: [Magnet]) -> Curtain { Curtain.of(field_of(magnets)) }

pub fn probes_at(places: [(Kind, F64, F64)]) -> Probes {
  var probes = Probes()
  for (kind, x, y) in places { _ = probes.place(kind, at(x, y)) }
  probes
}
